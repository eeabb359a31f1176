// Who is calling, and which rows they may reach. A statement takes each table from one of these
// functions, and the library adds the owner's condition, so a handler can't forget it.

import error
import json { Json }
import keys
import sql { Row }
import server/auth
import server/http { MaybeStaff, SignedIn, Staff }
import server/rate
import server/row_ids
import server/tables
import server/verbs

// ## Callers

// In order of rank, since the library knows a role by its number. Agents and admins are `Staff`.
pub type Role = sender | agent | admin
pub Role is Json
pub Role is Row

// The first migration adds this account.
pub const first_admin_id = 1

data TokenOwner is Row { id: Int, role: Role }

// The first admin's token is a setting. Every other is stored, as its hash.
pub fn sign_in(request: http.SignInRequest, admin_token: keys.Key) -> auth.SignIn<Text> {
  proof = auth.verify_key("ADMIN_TOKEN", request.bearer(), admin_token) catch e {
    return auth.key_unavailable(e)
  }

  if proof is not none {
    return auth.by_proof_lookup(proof, _ => :found("{first_admin_id}", Int(Role.admin)))
  }

  auth.by_hash(request.bearer(), hash => {
    owner = Accounts.whole().find_by_token<TokenOwner>("token_hash", hash) else return :unknown
    :found("{owner.id}", Int(owner.role))
  })
}

pub check Admin { staff: Staff<Text> }

pub Admin is verbs.Caller<Text> {
  checks = ["admin"]
  fn admit(take by: Staff<Text>, _given: (), edit _tx: verbs.NoDatabase) -> Admin {
    if by.role != Int(Role.admin) { fail error.forbidden("only an admin can do that") }
    Admin { staff: by }
  }
}

// History is never deleted, so this limits how fast a sender can add to it.
const sender_writes = rate.Rate { name: "sender writes", n: 2000, per: 1h }

// Staff have no book, so nobody reviews their own edit or releases their own pickup.
pub check Sender { caller: SignedIn<Text> }

pub Sender is verbs.Caller<Text> {
  checks = ["sender"]

  fn admit(take by: SignedIn<Text>, _given: (), edit _tx: verbs.NoDatabase) -> Sender {
    check_is_sender(by)
    Sender { caller: by }
  }

  fn enter(by: SignedIn<Text>, _request: http.Request) { rate.enforce(sender_writes, by.id) }
}

// Stopping a payment mustn't have to wait for the hourly limit.
pub check UnlimitedSender { caller: SignedIn<Text> }

pub UnlimitedSender is verbs.Caller<Text> {
  checks = ["sender"]

  fn admit(take by: SignedIn<Text>, _given: (), edit _tx: verbs.NoDatabase) -> UnlimitedSender {
    check_is_sender(by)
    UnlimitedSender { caller: by }
  }
}

fn check_is_sender(caller: SignedIn<Text>) {
  if caller.role != Int(Role.sender) { fail error.forbidden("only a sender can do that") }
}

// Staff may read every sender's rows, and a sender only their own.
pub type Viewer = MaybeStaff<Text>

pub fn account_id(agent: Staff<Text>) -> Int {
  agent.id.to_int() else panic("sign_in only gives ids that are numbers")
}

// ## Books

// One sender's rows. Every write goes through a Book, so it can't reach another sender's.
pub check Book { owner: auth.Owner }

pub fn own_book(caller: SignedIn<Text>) -> Book { Book { owner: caller.owner() } }

pub fn Sender.book(self) -> Book { own_book(@caller) }
pub fn UnlimitedSender.book(self) -> Book { own_book(@caller) }

pub fn book_for_agent(agent: Staff<Text>, sender_id: Int) -> Book {
  Book { owner: http.owner_for(agent, "{sender_id}") }
}

// ## Tables

fn everyones<T: tables.OfMember>(agent: Staff<Text>) -> sql.Rows<T> {
  T.whole().for_staff(agent).read_only()
}

pub type Accounts {}

Accounts is tables.OfMember {
  name = "account"
  member_column = "id"
}

pub fn Admin.accounts(self) -> sql.Writable<Accounts, sql.Everyone> {
  Accounts.whole().for_staff(@staff)
}

pub type Recipients {}

Recipients is tables.OfMember {
  name = "recipient"
  shown_if = "removed_at is null"
  member_column = "sender_id"
}

// This allows an `Id<Recipients>`, which a change's reply needs so that it can be repeated.
pub Recipients is row_ids.Table {
  Key = Int
  fn column() -> row_ids.Column { Recipients.whole().ids_in("id") }
}

pub fn Book.recipients(self) -> sql.Rows<Recipients> { Recipients.readable(@owner) }
pub fn Book.writable_recipients(self) -> sql.Writable<Recipients> { Recipients.writable(@owner) }

pub fn visible_recipients(viewer: Viewer) -> sql.Rows<Recipients> {
  if viewer.staff is some(staff) { return everyones<Recipients>(staff) }
  Recipients.readable(viewer.caller.owner())
}

pub type Instructions {}

Instructions is tables.OfMember {
  name = "instruction"
  member_column = "sender_id"
  refers_to = [tables.by<Recipients>("recipient_id")]
}

pub Instructions is row_ids.Table {
  Key = Int
  fn column() -> row_ids.Column { Instructions.whole().ids_in("id") }
}

pub fn Book.instructions(self) -> sql.Rows<Instructions> { Instructions.readable(@owner) }

pub fn Book.writable_instructions(self) -> sql.Writable<Instructions> {
  Instructions.writable(@owner)
}

pub fn all_instructions(agent: Staff<Text>) -> sql.Rows<Instructions> {
  everyones<Instructions>(agent)
}

pub fn visible_instructions(viewer: Viewer) -> sql.Rows<Instructions> {
  if viewer.staff is some(agent) { return all_instructions(agent) }
  Instructions.readable(viewer.caller.owner())
}

pub type Skips {}

Skips is tables.OfMember {
  name = "skipped_run"
  member_column = "sender_id"
}

pub fn Book.skips(self) -> sql.Rows<Skips> { Skips.readable(@owner) }
pub fn Book.writable_skips(self) -> sql.Writable<Skips> { Skips.writable(@owner) }

pub fn visible_skips(viewer: Viewer) -> sql.Rows<Skips> {
  if viewer.staff is some(agent) { return everyones<Skips>(agent) }
  Skips.readable(viewer.caller.owner())
}

pub type Amendments {}

Amendments is tables.OfMember {
  name = "amendment"
  member_column = "sender_id"
}

pub fn Book.amendments(self) -> sql.Rows<Amendments> { Amendments.readable(@owner) }
pub fn Book.writable_amendments(self) -> sql.Writable<Amendments> { Amendments.writable(@owner) }

pub fn visible_amendments(viewer: Viewer) -> sql.Rows<Amendments> {
  if viewer.staff is some(agent) { return everyones<Amendments>(agent) }
  Amendments.readable(viewer.caller.owner())
}

pub type Edits {}

Edits is tables.OfMember {
  name = "recipient_edit"
  member_column = "sender_id"
  refers_to = [tables.by<Recipients>("recipient_id")]
}

pub Edits is row_ids.Table {
  Key = Int
  fn column() -> row_ids.Column { Edits.whole().ids_in("id") }
}

pub fn Book.edits(self) -> sql.Rows<Edits> { Edits.readable(@owner) }
pub fn Book.writable_edits(self) -> sql.Writable<Edits> { Edits.writable(@owner) }

pub fn all_edits(agent: Staff<Text>) -> sql.Rows<Edits> { everyones<Edits>(agent) }

pub fn visible_edits(viewer: Viewer) -> sql.Rows<Edits> {
  if viewer.staff is some(agent) { return all_edits(agent) }
  Edits.readable(viewer.caller.owner())
}

pub type Effects {}

Effects is tables.OfMember {
  name = "edit_effect"
  member_column = "sender_id"
}

pub fn Book.effects(self) -> sql.Rows<Effects> { Effects.readable(@owner) }
pub fn Book.writable_effects(self) -> sql.Writable<Effects> { Effects.writable(@owner) }

pub fn visible_effects(viewer: Viewer) -> sql.Rows<Effects> {
  if viewer.staff is some(agent) { return everyones<Effects>(agent) }
  Effects.readable(viewer.caller.owner())
}
