// How one payment to a weaver is split among their commissions. The dialog and the server both use
// this, so they can't disagree.
import ./cash { Amount }

// What a weaver is owed on one commission. `paid` is there so that a screen is known to be behind
// even if new wages have made up for someone else's payment.
pub data Debt { key id: Text, title: Text, taken_at: Moment, owed: Amount, paid: Int }

pub fn total(debts: [Debt]) -> Int { debts.sum(debt => debt.owed) }

// The share of each debt in turn, for as far as the amount goes.
pub fn split(debts: [Debt], amount: Amount) -> List<Amount> {
  require amount <= total(debts)
  claim result.sum() == amount and result.size <= debts.size

  // No share is more than what's owed, and only the last can be less.
  claim every i, share in result {
    share <= debts[i].owed and (share == debts[i].owed or i == result.size - 1)
  }

  var shares = List<Amount>(), left: Int = amount
  for at, debt in debts {
    invariant shares.size == at and shares.sum() + left == amount
    invariant 0 <= left <= debts[at..].sum(it => it.owed)
    invariant every i, share in shares {
      share <= debts[i].owed and (share == debts[i].owed or (i == at - 1 and left == 0))
    }

    if left == 0 { break }
    share = min(left, debt.owed)
    shares.push(share)
    left -= share
  }

  shares
}
