// Who is calling, and which rows they may reach. A statement takes each table from one of these
// functions, so a handler can't forget a check.
part admission

import error
import json { Json }
import keys
import sql { Row }
import server/auth
import server/db { Tx }
import server/http { MaybeStaff, SignedIn, Staff }
import server/tables
import ./dates { Period }
import ./names { Name }

// ## Callers

// In order of rank, since the library knows a role by its number.
pub type Role = engineer | lead
pub Role is Json
pub Role is Row

// Whose token a request came with. The admin is a lead who isn't an engineer.
pub type Identity = admin | engineer(Token)

pub data Token { owner: Text, hash: [u8; 32] }

pub type Router = http.Router<Identity>

// The library knows a caller by this. The admin's is no one's name.
fn account_of(identity: Identity) -> Text {
  if identity is :engineer(token) { copy token.owner } else { ":admin" }
}

data TokenOwner is Row { name: Text, role: Role }

// The admin's token is a setting. Every other is stored, as its hash.
pub fn sign_in(request: http.SignInRequest, admin_token: keys.Key) -> auth.SignIn<Identity> {
  proof = auth.verify_key("ADMIN_TOKEN", request.bearer(), admin_token) catch e {
    return auth.key_unavailable(e)
  }

  if proof is not none {
    return auth.by_proof_lookup_with_id(
      proof,
      _ => :found(Identity.admin, Int(Role.lead)),
      account_of,
    )
  }

  auth.by_hash_with_id(request.bearer(), find_owner, account_of)
}

fn find_owner(take hash: [u8; 32]) -> auth.LookupResult<Identity> {
  owner = Engineers.whole().find_by_token<TokenOwner>("token_hash", hash) else return :unknown
  :found(:engineer(Token { owner: owner.name, hash }), Int(owner.role))
}

// Fails with 401 if their token has been revoked or replaced. `sign_in` ran before the body
// arrived, and a caller can take their time over that, so each check below asks again in the
// transaction.
fn current_role(edit tx: Tx, caller: SignedIn<Identity>) -> Role {
  :engineer(token) = caller.id else return :lead
  own_row = Engineers.readable(caller.owner())
  tx.one<Role>("select role from {own_row} where token_hash = {token.hash}")
    else fail error.new(401, "sign in to do this")
}

// Anyone whose token works.
pub check Teammate { account: Text, is_lead: Bool }

fn as_teammate(edit tx: Tx, by: SignedIn<Identity>) -> Teammate {
  claim succeeds == (current_role(caller: by) returned _)
  claim if succeeds { result.account == account_of(by.id) }
  claim if succeeds { result.is_lead == (current_role(caller: by) returned :lead) }

  role = current_role(edit tx, by)
  Teammate { account: account_of(by.id), is_lead: role == :lead }
}

pub check Lead { staff: Staff<Identity> }

fn as_lead(edit tx: Tx, take by: Staff<Identity>) -> Lead {
  claim succeeds == (current_role returned :lead)

  if current_role(edit tx, http.caller_of_staff(by)) != :lead { fail error.forbidden() }
  Lead { staff: by }
}

// The engineer whom the path names, or a lead who's acting on them.
pub check SelfOrLead {
  pub readonly engineer: Name,
  pub readonly is_lead: Bool,
  acting_lead: Lead?,  // It's none if they named themselves.
}

fn as_self_or_lead(edit tx: Tx, take by: MaybeStaff<Identity>, name: Name) -> SelfOrLead {
  spec is_self = (old by).caller.id is :engineer(token) and token.owner == name
  claim if succeeds { result.engineer == name }
  claim if is_self {
    succeeds == (current_role(caller: (old by).caller) returned _)
  }

  claim if succeeds and is_self { result.acting_lead is none }
  claim if succeeds and not is_self { current_role(caller: (old by).caller) returned :lead }
  claim if succeeds {
    result.is_lead == (current_role(caller: (old by).caller) returned :lead)
  }

  is_lead = current_role(edit tx, by.caller) == :lead
  if account_of(by.caller.id) == name {
    return SelfOrLead { engineer: name, is_lead, acting_lead: none }
  }

  staff = by.staff else fail error.forbidden()
  if not is_lead { fail error.forbidden() }
  SelfOrLead { engineer: name, is_lead, acting_lead: Lead { staff } }
}

// ## Tables

pub type Engineers {}

Engineers is tables.OfMember {
  name = "engineer"
  member_column = "name"
}

pub fn engineers(lead: Lead) -> sql.Writable<Engineers, sql.Everyone> {
  Engineers.whole().for_staff(lead.staff)
}

// Fails with 404 if there's no such engineer.
pub fn check_engineer(edit tx: Tx, lead: Lead, name: Name) {
  _ = error.found(tx.one<Text>("select name from {engineers(lead)} where name = {name}"))
}

pub type Routines {}

Routines is tables.Shared {
  name = "routine"
  fixed = ["engineer"]
}

pub fn routines(caller: SelfOrLead) -> sql.Writable<Routines, sql.Everyone> {
  Routines.rows().restrict_to("engineer = {caller.engineer}")
}

pub fn all_routines(_: Lead) -> sql.Rows<Routines> { Routines.rows().read_only() }

// A lead sees everyone's, and anyone else just their own.
pub fn visible_routines(caller: Teammate) -> sql.Rows<Routines> {
  Routines.rows().where("{caller.is_lead} or engineer = {caller.account}").read_only()
}

pub type Closings {}
Closings is tables.Shared { name = "closing" }

pub fn closings(_: Lead) -> sql.Rows<Closings> { Closings.rows().read_only() }
pub fn editable_closings(_: Lead) -> sql.Writable<Closings, sql.Everyone> { Closings.rows() }

// Anyone's grants show these.
pub fn closed_periods() -> sql.Rows<Period> { "select first_day, end_day from {Closings.rows()}" }

pub type Grants {}
Grants is tables.Shared { name = "recovery_grant" }

pub fn grants(caller: SelfOrLead) -> sql.Rows<Grants> {
  Grants.rows().where("engineer = {caller.engineer}").read_only()
}

pub fn all_grants(_: Lead) -> sql.Rows<Grants> { Grants.rows().read_only() }
pub fn editable_grants(_: Lead) -> sql.Writable<Grants, sql.Everyone> { Grants.rows() }

pub type TimeOff {}

TimeOff is tables.Shared {
  name = "time_off"
  fixed = ["engineer"]
}

pub fn time_off(caller: SelfOrLead) -> sql.Writable<TimeOff, sql.Everyone> {
  TimeOff.rows().restrict_to("engineer = {caller.engineer}")
}

pub fn all_time_off(_: Lead) -> sql.Writable<TimeOff, sql.Everyone> { TimeOff.rows() }

// Anyone who's signed in may read the tables below, and only leads may change them.

pub type Policies {}
Policies is tables.Shared { name = "policy" }

pub fn policy() -> sql.Rows<Policies> { Policies.rows().read_only() }
pub fn editable_policy(_: Lead) -> sql.Writable<Policies, sql.Everyone> { Policies.rows() }

pub type Rotations {}
Rotations is tables.Shared { name = "rotation" }

pub fn rotations() -> sql.Rows<Rotations> { Rotations.rows().read_only() }
pub fn editable_rotations(_: Lead) -> sql.Writable<Rotations, sql.Everyone> { Rotations.rows() }

// Fails with 404 if there's no such rotation.
pub fn check_rotation(edit tx: Tx, name: Name) {
  _ = error.found(tx.one<Text>("select name from {rotations()} where name = {name}"))
}

// Writes to a rotation's shifts, swaps and pages take turns. Otherwise two uploads that list the
// same rows in different orders would deadlock.
pub check LockedRotation { name: Name }

// Fails with 404 if there's no such rotation.
pub fn lock_rotation(edit tx: Tx, lead: Lead, name: Name) -> LockedRotation {
  _ = error.found(
    tx.one<Text>(
      "select name from {editable_rotations(lead)} where name = {name} for no key update"
    )
  )
  LockedRotation { name }
}

pub type Shifts {}
Shifts is tables.Shared { name = "shift" }

pub fn shifts() -> sql.Rows<Shifts> { Shifts.rows().read_only() }

pub fn editable_shifts(locked: LockedRotation) -> sql.Writable<Shifts, sql.Everyone> {
  Shifts.rows().restrict_to("rotation = {locked.name}")
}

pub type Swaps {}
Swaps is tables.Shared { name = "swap" }

pub fn swaps() -> sql.Rows<Swaps> { Swaps.rows().read_only() }

pub fn editable_swaps(locked: LockedRotation) -> sql.Writable<Swaps, sql.Everyone> {
  Swaps.rows().restrict_to("rotation = {locked.name}")
}

pub type Pages {}
Pages is tables.Shared { name = "page" }

pub fn pages() -> sql.Rows<Pages> { Pages.rows().read_only() }

pub fn editable_pages(locked: LockedRotation) -> sql.Writable<Pages, sql.Everyone> {
  Pages.rows().restrict_to("rotation = {locked.name}")
}
