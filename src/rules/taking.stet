// How a commission may be taken, and then worked on.
import server/saved_state { Tx }
import ../roles { Role }
import ../state { State, max_on_loom }
import ./changes { contents, every_change }

pub fn check(before: State, after: State, edit tx: Tx) {
  kept_minimum = tx.keeps_rule(
    "nobody takes a commission that pays less than the daily minimum",
    taken_at_a_fair_price(before, after),
  )
  proved require kept_minimum

  kept_agreements = tx.keeps_rule(
    "once it's taken, a commission's weaver, price and features never change",
    agreements_stay(before, after),
  )
  proved require kept_agreements

  kept_weavers = tx.keeps_rule(
    "only a weaver takes a commission, in their own name, and not their own order",
    only_weavers_take(before, after, tx.user_id, roles.with_rank(tx.role)),
  )
  proved require kept_weavers

  kept_looms = tx.keeps_rule(
    "a weaver only takes a commission if that leaves at most three on their loom",
    looms_have_room(before, after),
  )
  proved require kept_looms

  kept_work = tx.keeps_rule(
    "only its weaver records the work on a commission",
    only_its_weaver_works(before, after, tx.user_id),
  )
  proved require kept_work
}

// What's agreed is the buyer's own offer, at the rates that were in force.
fn taken_at_a_fair_price(before: State, after: State) -> Bool {
  every_change(before, after, change => {
    agreement = change.new_agreement() else return true
    change.before?.offer == change.after.offer
      and agreement.quote == before.quote_for(change.after.offer)
      and agreement.quote.is_fair()
  })
}

// The agreement names the weaver, so this also keeps a second one from taking the commission.
fn agreements_stay(before: State, after: State) -> Bool {
  every_change(before, after, change => {
    previous = change.before else return true
    previous.agreement is none
      or (change.after.agreement == previous.agreement and change.after.offer == previous.offer)
  })
}

fn only_weavers_take(before: State, after: State, user_id: Str, role: Role) -> Bool {
  every_change(before, after, change => {
    agreement = change.new_agreement() else return true
    role is :weaver and agreement.weaver_id == user_id and change.buyer_id != user_id
  })
}

// This tests only taking, so a weaver who had more before there was a limit can finish them.
fn looms_have_room(before: State, after: State) -> Bool {
  after.commissions.all_new_values(
    before.commissions,
    stored => contents(stored).agreement?.weaver_id,
    weaver_id => if weaver_id is some(id) { after.loom_count(id) <= max_on_loom } else { true },
  )
}

fn only_its_weaver_works(before: State, after: State, user_id: Str) -> Bool {
  every_change(before, after, change => {
    days_before = change.before?.days_woven else 0
    is_work = change.moves_to(:finished) or change.after.days_woven != days_before
    not is_work or change.after.agreement?.weaver_id == user_id
  })
}
