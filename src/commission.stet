// A commission as it's saved. Its buyer is the owner of the `Private` that holds it.
import time
import server/private_rows { Private }
import server/store
import ../share/amounts { DaysWoven }
import ../share/cash { Bearer }
import ../share/offer { Offer, today }
import ../share/quote { Quote }

pub type Stage = open | weaving | finished | withdrawn | canceled

pub type Reason = Text
  where not it.is_blank() and it.char_count() <= 300, "Give a reason, in up to 300 characters."

// The quote is a copy of the price list as it stood, so no later change can reach it.
pub type Agreement {
  pub readonly weaver_id: Text,
  pub readonly taken_at: Moment,
  pub readonly quote: Quote,
} where quote.is_fair()

pub Agreement is store.Row

// This is the only way to make one, and main.stet says who may call it.
pub fn Agreement.new(weaver_id: Str, taken_at: Moment, take quote: Quote) -> Agreement {
  require quote.is_fair()

  Agreement { weaver_id, taken_at, quote }
}

pub data Commission {
  offer: Offer,
  posted_at: Moment,
  stage: Stage = :open,
  agreement: Agreement? = none,
  days_woven: DaysWoven = 0,
  closed_at: Moment? = none,
  cancel_reason: Reason? = none,

  // The figures that an offer had when it closed untaken. An older one has none (old_prices.stet).
  closing_quote: Quote? = none,

  // Set as a taken commission closes. One that closed before there were cash books has it unset.
  closed_with_book: Bool = false,
  borne_by: Bearer? = none,  // if it was canceled with days recorded
} where stage is :canceled or (agreement is not none) == (stage is :weaving | :finished)

pub fn Commission.has_book(self) -> Bool {
  @agreement is not none and (@stage is :weaving or @closed_with_book)
}

pub data CommissionIndexes {
  buyer: store.Index<Text>,
  open: store.Index<Text>,  // by buyer
  weaver: store.Index<Text>,
  on_loom: store.Index<Text>,               // by weaver
  untaken: store.Index<(Text, time.Date)>,  // by buyer, and the day that it was posted
}

pub CommissionIndexes is store.Indexes<Text, Private<Commission>> {
  fn add_keys(edit self, _id: Text, stored: Private<Commission>) {
    @buyer.add(stored.owner)
    if stored.read_for_index(@open).stage is :open { @open.add(stored.owner) }
    if stored.read_for_index(@weaver).agreement is some(agreed) { @weaver.add(agreed.weaver_id) }

    work = stored.read_for_index(@on_loom)
    if work.stage is :weaving and work.agreement is some(agreed) { @on_loom.add(agreed.weaver_id) }

    saved = stored.read_for_index(@untaken)
    if saved.agreement is none { @untaken.add((stored.owner, today(saved.posted_at))) }
  }
}
