// How one payment to a weaver is split among their commissions. The dialog and the server both use
// this, so they can't disagree.
import ./cash { Amount }

// What a weaver is owed on one commission. `paid` is there so that a screen is known to be behind
// even if new wages have made up for someone else's payment.
pub data Debt { key id: Text, title: Text, taken_at: Moment, owed: Amount, paid: Int }

pub fn total(debts: [Debt]) -> Int { debts.sum(debt => debt.owed) }

// The share of each debt in turn, for as far as the amount goes.
pub fn split(debts: [Debt], amount: Amount) -> List<Amount> {
  require amount <= total(debts)

  var shares = List<Amount>(), left: Int = amount
  for debt in debts {
    if left == 0 { break }
    share = min(left, debt.owed)
    shares.push(share)
    left -= share
  }

  shares
}
