// Who is calling, and which rows they may reach. A statement takes each table from one of these
// functions, and the library adds the owner's condition, so a handler can't forget it.

import json { Json }
import keys
import sql { Row }
import server/auth
import server/http { Staff }
import server/row_ids
import server/tables

// ## Callers
// In order of rank, since the library knows a role by its number.
pub type Role = member | staff
pub Role is Json
pub Role is Row

// The first migration adds this account, which is staff.
const admin_id: Str = "1"

data TokenOwner is Row { id: Int, role: Role }

// The admin's token is a setting. Every other is stored, as its hash.
pub fn sign_in(request: http.SignInRequest, admin_token: keys.Key) -> auth.SignIn<Text> {
  proof = auth.verify_key("ADMIN_TOKEN", request.bearer(), admin_token) catch e {
    return auth.key_unavailable(e)
  }

  if proof is not none {
    return auth.by_proof_lookup(proof, _ => :found(copy admin_id, Int(Role.staff)))
  }

  auth.by_hash(request.bearer(), hash => {
    owner = Accounts.whole().find_by_token<TokenOwner>("token_hash", hash) else return :unknown
    :found("{owner.id}", Int(owner.role))
  })
}

// ## Tables
// Every row belongs to one account. A deleted interface is hidden, with its traces, until
// src/removal.stet has removed them.

pub type Accounts {}

Accounts is tables.OfMember {
  name = "account"
  member_column = "id"
}

pub fn accounts_for_staff(staff: Staff<Text>) -> sql.Writable<Accounts, sql.Everyone> {
  Accounts.whole().for_staff(staff)
}

pub type Interfaces {}

Interfaces is tables.OfMember {
  name = "interface"
  member_column = "member_id"
  shown_if = "not interface.is_deleted"
}

// This allows an `Id<Interfaces>`. A change that replies with a row's text needs one, so that the
// reply isn't repeated after the row has been deleted.
pub Interfaces is row_ids.Table {
  Key = Int
  fn column() -> row_ids.Column { Interfaces.whole().ids_in("id") }
}

pub fn interfaces(owner: auth.Owner) -> sql.Writable<Interfaces> { Interfaces.writable(owner) }

pub fn deleted_interfaces(owner: auth.Owner) -> sql.Writable<Interfaces> {
  Interfaces.writable(owner, hidden: :included).where("interface.is_deleted")
}

pub type Traces {}

Traces is tables.OfMember {
  name = "trace"
  member_column = "member_id"
  shown_with = [tables.by<Interfaces>("interface_id")]
}

pub Traces is row_ids.Table {
  Key = Int
  fn column() -> row_ids.Column { Traces.whole().ids_in("id") }
}

pub fn traces(owner: auth.Owner) -> sql.Writable<Traces> { Traces.writable(owner) }

// An upload's interface may be deleted while it's adding rows, which are then deleted too. With the
// usual rows, it would get 403.
pub fn traces_for_upload(owner: auth.Owner) -> sql.Writable<Traces> {
  Traces.writable(owner, hidden: :included)
}

pub fn deleted_traces(owner: auth.Owner) -> sql.Writable<Traces> {
  Traces.writable(owner, hidden: :included)
    .where("trace.interface_id in (select interface.id from {deleted_interfaces(owner)})")
}

pub type TraceFiles {}

TraceFiles is tables.OfMember {
  name = "trace_file"
  member_column = "member_id"
  shown_with = [tables.by<Traces>("trace_id")]
}

pub fn trace_files(owner: auth.Owner) -> sql.Writable<TraceFiles> { TraceFiles.writable(owner) }

pub fn trace_files_for_upload(owner: auth.Owner) -> sql.Writable<TraceFiles> {
  TraceFiles.writable(owner, hidden: :included)
}

pub type TracePairs {}

TracePairs is tables.OfMember {
  name = "trace_pairs"
  member_column = "member_id"
  shown_with = [tables.by<Traces>("trace_id")]
}

pub fn trace_pairs(owner: auth.Owner) -> sql.Writable<TracePairs> { TracePairs.writable(owner) }
