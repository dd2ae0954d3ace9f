// Who may see and do what. Queries and mutations get their commissions from here, and don't test
// the user themselves.
import calls
import server/backend { Tx, User }
import server/private_rows { Private }
import ../share/cash { Bearer, Side }
import ../share/shown { Action }
import ./book { Entry }
import ./commission { Commission, Stage }
import ./roles { Role }
import ./state { State, max_on_loom }

// Who is asking. Only this module can make one, so a query can't ask as someone else.
pub check Viewer { pub readonly id: Text, role: Role }

pub fn viewer(user: User) -> Viewer { Viewer { id: user.id, role: roles.with_rank(user.role) } }

// A mutation goes by its transaction's user, as `State.rules` does.
pub fn actor(tx: Tx) -> Viewer { Viewer { id: tx.user_id, role: roles.with_rank(tx.role) } }

// ## Roles

// What a role allows, beyond ordering a sari. The page draws its links from these.
pub type Ability = see_board | weave | manage

table can(role: Role, ability: Ability) -> Bool {
  :weaver                | :see_board or :weave  => true
  :coordinator or :admin | :see_board or :manage => true
  _                      | _                     => false
}

pub fn Viewer.abilities(self) -> List<Ability> { Ability.all.filter(it => can(@role, it)) }

pub spec fn Viewer.is_coordinator(self) -> Bool { @role is :coordinator | :admin }

// ## Seeing commissions

// A commission that someone has been allowed to see.
pub data Found { id: Text, buyer_id: Text, commission: Commission }

// The table in NOTES.md. It doesn't use `can`, so that a slip there can't hide.
pub spec fn may_see(user_id: Str, role: Role, buyer_id: Str, commission: Commission) -> Bool {
  buyer_id == user_id
    or commission.agreement?.weaver_id == user_id
    or role is :coordinator | :admin
    or (role is :weaver and commission.stage is :open)
}

pub fn Viewer.read(self, id: Str, stored: Private<Commission>) -> Found? {
  spec saved = stored.read(private_rows.read_as(stored.owner))
  claim (result is not none) == (saved is some(it) and may_see(@id, @role, stored.owner, it))
  claim if result is some(found) {
    found.id == id and found.buyer_id == stored.owner and identical(some(found.commission), saved)
  }

  commission = try stored.read(private_rows.read_as(stored.owner))
  is_on_board = commission.stage is :open and can(@role, :see_board)
  is_own = stored.owner == @id or commission.agreement?.weaver_id == @id
  if is_own or is_on_board or can(@role, :manage) {
    Found { id, buyer_id: stored.owner, commission }
  } else {
    none
  }
}

// The answer is the same whether a commission is hidden or doesn't exist.
pub fn Viewer.find(self, db: State, id: Str) -> Found {
  if db.commissions.get(id) is some(stored) and @read(id, stored) is some(found) { return found }
  if not can(@role, :weave) { fail calls.not_found("There's no such commission.") }
  fail calls.not_found(
    "That isn't on the board now. Another weaver has taken it, or it was withdrawn."
  )
}

pub fn Viewer.orders(self, db: State) -> List<Found> {
  claim every id: Text {
    if db.commissions.row(id)?.owner == @id { result.any(it => it.id == id) }
  }

  ids = db.commissions.all_with_key(it => it.buyer, @id).keys()
  prove every id: Text {
    if db.commissions.row(id)?.owner == @id { ids.has(id) }
  }

  @read_all(db, ids)
}

pub fn Viewer.open_offers(self, db: State) -> List<Found> {
  claim if succeeds {
    every id: Text {
      if db.commission(id)?.stage == :open { result.any(it => it.id == id) }
    }
  }

  if not can(@role, :see_board) {
    fail calls.forbidden("The board is for the cooperative's weavers.")
  }

  ids = db.commissions.all_by(it => it.open).keys()
  prove every id: Text {
    if db.commission(id)?.stage == :open { ids.has(id) }
  }

  @read_all(db, ids)
}

// Someone who is no longer a weaver keeps the commissions that they took.
pub fn Viewer.has_loom(self, db: State) -> Bool {
  can(@role, :weave) or db.commissions.count_by(it => it.weaver, @id) > 0
}

pub fn Viewer.work(self, db: State) -> List<Found> {
  claim if succeeds {
    every id: Text {
      if db.commission(id)?.agreement?.weaver_id == @id { result.any(it => it.id == id) }
    }
  }

  if not @has_loom(db) { fail calls.forbidden("Only a weaver has a loom here.") }
  @read_all(db, db.commissions.all_with_key(it => it.weaver, @id).keys())
}

pub fn Viewer.all_taken(self, db: State) -> List<Found> {
  if not can(@role, :manage) {
    fail calls.forbidden("The ledger is for the cooperative's coordinators.")
  }

  @read_all(db, db.commissions.all_by(it => it.weaver).keys())
}

pub fn Viewer.taken_by(self, db: State, weaver_id: Str) -> List<Found> {
  claim succeeds == @is_coordinator()
  claim if succeeds { is_work_of(result, db, weaver_id) }

  if not can(@role, :manage) { fail calls.forbidden("Only a coordinator can pay a weaver.") }
  ids = db.commissions.all_with_key(it => it.weaver, weaver_id).keys()
  prove every id: Text {
    ids.has(id) == (db.commission(id)?.agreement?.weaver_id == weaver_id)
  }

  @read_all(db, ids)
}

// It has each commission that the weaver took, once and as it's saved, and no other.
pub spec fn is_work_of(taken: [Found], db: State, weaver_id: Str) -> Bool {
  taken.all_distinct(it => it.id)
    and every found in taken {
      found.is_saved_in(db) and found.commission.agreement?.weaver_id == weaver_id
    }
    and every id: Text {
      if db.commission(id)?.agreement?.weaver_id == weaver_id { taken.any(it => it.id == id) }
    }
}

pub spec fn Found.is_saved_in(self, db: State) -> Bool {
  db.commissions.row(@id)?.owner == @buyer_id and identical(db.commission(@id), some(@commission))
}

fn Viewer.read_all(self, db: State, ids: [Text]) -> List<Found> {
  claim every id in ids {
    if db.commissions.row(id) is some(row)
        and db.commission(id) is some(saved)
        and may_see(@id, @role, row.owner, saved) {
      result.any(it => it.id == id)
    }
  }

  ids.filter_map(id => @read(id, try db.commissions.get(id)))
}

// ## Seeing cash books

// The table in NOTES.md again.
pub spec fn may_see_side(user_id: Str, role: Role, found: Found, side: Side) -> Bool {
  role is :coordinator | :admin
    or (side is :buyer and found.buyer_id == user_id)
    or (side is :weaver and found.commission.agreement?.weaver_id == user_id)
}

pub fn Viewer.sees(self, found: Found, side: Side) -> Bool {
  claim result == may_see_side(@id, @role, found, side)

  can(@role, :manage) or found.person_on(side) == @id
}

pub fn Found.person_on(self, side: Side) -> Text? {
  if side is :buyer { @buyer_id } else { @commission.agreement?.weaver_id }
}

// The entries on each side that the viewer may see.
pub fn Viewer.entries(self, db: State, found: Found) -> List<Entry> {
  spec saved = db.entries(found.id)
  claim identical(result, saved.filter(it => may_see_side(@id, @role, found, it.kind.side)))
  claim if @role is :coordinator | :admin { identical(result, saved) }

  stored = db.books.get(found.id) else return []
  entries = stored.read(private_rows.read_as(stored.owner)) else never
  entries.filter(entry => @sees(found, entry.kind.side))
}

// ## Changing commissions

// Returns the commission if the viewer may do `action` to it. Otherwise the page shows why not.
pub fn Viewer.find_to(self, action: Action, db: State, id: Str) -> Found {
  found = @find(db, id)
  if @refusal(action, found) is some(reason) { fail calls.forbidden(reason) }
  found
}

// The page draws its buttons from these. To be taken, an offer also has to be fair, and the
// weaver's loom has to have room.
pub fn Viewer.actions(self, found: Found) -> List<Action> {
  spec is_buyer = found.buyer_id == @id
  spec stage = found.commission.stage
  claim result.has(:revise) == (is_buyer and stage is :open)
  claim result.has(:withdraw) == (is_buyer and stage is :open)
  claim result.has(:take_on) == (@role is :weaver and not is_buyer and stage is :open)
  claim result.has(:work) == (found.commission.agreement?.weaver_id == @id and stage is :weaving)
  claim result.has(:cancel) == (@role is :coordinator | :admin and stage is :open | :weaving)
  claim result.has(:keep_book)
    == (@role is :coordinator | :admin
      and not is_buyer
      and found.commission.agreement is some(agreed)
      and agreed.weaver_id != @id
      and (stage is :weaving or found.commission.closed_with_book))

  Action.all.filter(action => @refusal(action, found) is none)
}

// Who bears the work on a commission that the viewer is canceling, given their choice.
pub fn Viewer.bearer(self, found: Found, chosen: Bearer?) -> Bearer? {
  claim if succeeds {
    if found.commission.days_woven == 0 {
      result is none
    } else {
      result == (chosen else :buyer) and (result == :buyer or found.buyer_id != @id)
    }
  }

  if found.commission.days_woven == 0 { return none }
  if found.buyer_id != @id {
    return chosen else fail calls.invalid("Choose who bears these amounts.", field: "bearer")
  }

  if chosen == :cooperative {
    fail calls.forbidden("If you cancel your own order, you bear its materials and wages.")
  }

  Bearer.buyer
}

// Says why they can't take any commission just now, if it's for lack of room.
pub fn Viewer.loom_refusal(self, db: State) -> Text? {
  if db.loom_count(@id) < max_on_loom { return none }
  "A weaver can have up to {max_on_loom} commissions on the loom. You can take another once you have fewer."
}

fn Viewer.refusal(self, action: Action, found: Found) -> Str? {
  if @person_refusal(action, found) is some(reason) { return reason }
  if action is not :keep_book { return stage_refusal(action, found.commission.stage) }
  if found.commission.agreement is none {
    return "Only a commission that was taken has a cash book."
  }

  if not found.commission.has_book() { return "This was settled outside the app." }
  none
}

fn Viewer.person_refusal(self, action: Action, found: Found) -> Str? {
  is_buyer = found.buyer_id == @id
  is_its_weaver = found.commission.agreement?.weaver_id == @id
  match action {
    :revise | :withdraw if not is_buyer => "Only its buyer can change or withdraw an offer."
    :take_on if not can(@role, :weave) => "Only a weaver can take a commission."
    :take_on if is_buyer => "You can't take your own order."
    :work if not is_its_weaver => "Only its weaver can record the work."
    :cancel if not can(@role, :manage) => "Only a coordinator can cancel a commission."
    :keep_book if not can(@role, :manage) => "Only a coordinator can keep the cash book."
    :keep_book if is_buyer or is_its_weaver =>
      "You ordered or took this, so another coordinator has to keep its cash book."
    else => none
  }
}

// The first row that matches wins.
table stage_refusal(action: Action, stage: Stage) -> Str? {
  _                | :open      => none
  :work or :cancel | :weaving   => none
  _                | :weaving   => "A weaver has already taken this commission, so its terms are fixed."
  _                | :finished  => "This sari has been finished."
  _                | :withdrawn => "This offer has been withdrawn."
  _                | :canceled  => "This commission has been canceled."
}
