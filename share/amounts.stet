// Amounts are whole rupees, and weaving time is whole days. A form shows the message that follows
// each `where`.

pub type Materials = Int where 0 <= it <= 1_000_000, "Enter whole rupees, from 0 to 10,00,000."
pub type ExtraDays = Int where 0 <= it <= 365, "Enter whole days, from 0 to 365."

// A sari takes at least a day, so there's always a daily pay.
pub type BaseDays = Int where 1 <= it <= 365, "Enter whole days, from 1 to 365."
pub type DaysWoven = Int where 0 <= it <= 99_999, "Enter whole days, from 0 to 99,999."
pub type DayChange = Int where -99_999 <= it <= 99_999
pub type Wage = Int where 1 <= it <= 100_000, "Enter whole rupees, from 1 to 1,00,000."

// The limit is high enough that the lowest fair price of any sari can be offered.
pub const max_price = 1_000_000_000
pub type Price = Int where 1 <= it <= max_price, "Enter a price in whole rupees, up to 100 crore."

// Groups the digits in lakhs and crores, as in ₹1,25,000, whatever the device's language is.
pub fn rupees(amount: Int) -> Text {
  digits: Text = "{i128(amount).abs()}"
  var text: Text = if amount < 0 { "−₹" } else { "₹" }
  for at, digit in digits.bytes {
    left = digits.size - at
    if at > 0 and left >= 3 and left % 2 == 1 { text.push(',') }
    text.push_char(Char(digit))
  }

  text
}

pub fn days(count: Int) -> Text { count.with_noun("day", "days") }

expect rupees(0) == "₹0"
expect rupees(999) == "₹999"
expect rupees(1_000) == "₹1,000"
expect rupees(125_000) == "₹1,25,000"
expect rupees(12_345_678) == "₹1,23,45,678"
expect rupees(-4_500) == "−₹4,500"

test "an amount reads back the same, with a last group of three digits and the rest of two" (
  amount: Int,
) {
  shown = rupees(amount)
  expect shown.replace("−", "-").replace("₹", "").replace(",", "").to_int() == amount

  groups = shown.replace("−", "").replace("₹", "").split(',').list()
  for at, group in groups {
    width = if at == groups.size - 1 { 3 } else { 2 }
    expect if at == 0 { 1 <= group.size <= width } else { group.size == width }
  }
}
