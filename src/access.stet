// Who is calling, and which rows they may reach. A statement takes each table from one of these
// functions, so a handler can't forget a check.

import error
import json { Json }
import keys
import sql { Row }
import server/auth
import server/db { Tx }
import server/http { MaybeStaff, Staff }
import server/tables
import server/verbs
import ./names { Name }

// ## Callers

// In order of rank, since the library knows a role by its number.
pub type Role = engineer | lead
pub Role is Json
pub Role is Row

pub type Lead = Staff<Text>

// A caller's id is their name. The admin is a lead who isn't an engineer, and this is no one's
// name.
const admin_id: Str = ":admin"

data TokenOwner is Row { name: Text, role: Role }

// The admin's token is a setting. Every other is stored, as its hash.
pub fn sign_in(request: http.SignInRequest, admin_token: keys.Key) -> auth.SignIn<Text> {
  proof = auth.verify_key("ADMIN_TOKEN", request.bearer(), admin_token) catch e {
    return auth.key_unavailable(e)
  }

  if proof is not none {
    return auth.by_proof_lookup(proof, _ => :found(copy admin_id, Int(Role.lead)))
  }

  auth.by_hash(request.bearer(), hash => {
    owner = Engineers.whole().find_by_token<TokenOwner>("token_hash", hash) else return :unknown
    :found(owner.name, Int(owner.role))
  })
}

// The engineer whom the path names, or a lead who's acting on them.
pub check SelfOrLead { pub readonly engineer: Name }

data NamedInPath { name: Name }

pub SelfOrLead is verbs.Caller<Text> {
  checks = ["self or lead"]

  fn admit(take by: MaybeStaff<Text>, given: NamedInPath, edit tx: Tx) -> SelfOrLead {
    claim if succeeds {
      result.engineer == given.name and (by.staff is not none or by.caller.id == given.name)
    }

    claim if by.staff is none and by.caller.id == given.name { succeeds }

    if by.staff is none and by.caller.id != given.name { fail error.forbidden() }
    if by.staff is some(lead) {
      _ = error.found(tx.one<Text>("select name from {engineers(lead)} where name = {given.name}"))
    }

    SelfOrLead { engineer: given.name }
  }
}

// ## Tables

pub type Engineers {}

Engineers is tables.OfMember {
  name = "engineer"
  member_column = "name"
}

pub fn engineers(lead: Lead) -> sql.Writable<Engineers, sql.Everyone> {
  Engineers.whole().for_staff(lead)
}

pub type Routines {}

Routines is tables.Shared {
  name = "routine"
  fixed = ["engineer"]
}

pub fn routines(caller: SelfOrLead) -> sql.Writable<Routines, sql.Everyone> {
  Routines.rows().restrict_to("engineer = {caller.engineer}")
}

pub fn all_routines(_: Lead) -> sql.Rows<Routines> { Routines.rows().read_only() }

// Anyone who's signed in may read the tables below, and only leads may change them.

pub type Policies {}
Policies is tables.Shared { name = "policy" }

pub fn policy() -> sql.Rows<Policies> { Policies.rows().read_only() }
pub fn editable_policy(_: Lead) -> sql.Writable<Policies, sql.Everyone> { Policies.rows() }

pub type Rotations {}
Rotations is tables.Shared { name = "rotation" }

pub fn rotations() -> sql.Rows<Rotations> { Rotations.rows().read_only() }
pub fn editable_rotations(_: Lead) -> sql.Writable<Rotations, sql.Everyone> { Rotations.rows() }

pub type Shifts {}
Shifts is tables.Shared { name = "shift" }

pub fn shifts() -> sql.Rows<Shifts> { Shifts.rows().read_only() }
pub fn editable_shifts(_: Lead) -> sql.Writable<Shifts, sql.Everyone> { Shifts.rows() }

pub type Swaps {}
Swaps is tables.Shared { name = "swap" }

pub fn swaps() -> sql.Rows<Swaps> { Swaps.rows().read_only() }
pub fn editable_swaps(_: Lead) -> sql.Writable<Swaps, sql.Everyone> { Swaps.rows() }

pub type Pages {}
Pages is tables.Shared { name = "page" }

pub fn pages() -> sql.Rows<Pages> { Pages.rows().read_only() }
pub fn editable_pages(_: Lead) -> sql.Writable<Pages, sql.Everyone> { Pages.rows() }
