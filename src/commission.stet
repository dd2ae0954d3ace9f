// A commission as it's saved. Its buyer is the owner of the `Private` that holds it.
import server/private_rows { Private }
import server/store
import ../share/offer { Offer }

pub type Stage = open | withdrawn

pub data Commission {
  offer: Offer,
  posted_at: Moment,
  stage: Stage = :open,
  closed_at: Moment? = none,
}

// `buyer` has every commission, and `open` has just the open ones. Both are by the buyer's id.
pub data CommissionIndexes { buyer: store.Index<Text>, open: store.Index<Text> }

pub CommissionIndexes is store.Indexes<Text, Private<Commission>> {
  fn add_keys(edit self, _id: Text, stored: Private<Commission>) {
    @buyer.add(stored.owner)
    if stored.read_for_index(@open).stage is :open { @open.add(stored.owner) }
  }
}
