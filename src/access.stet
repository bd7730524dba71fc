// Who is calling, and what they may do. Everyone who is signed in may read everything.

import error
import json { Json }
import keys
import sql { Row }
import server/auth
import server/db { Tx }
import server/http { SignedIn, Staff }
import server/row
import server/tables
import server/verbs

// An account has one role for good, and no role includes another. So whoever approves an adjustment
// has never loaded a line or proposed anything. The admin comes last, since the library takes the
// highest number for staff.
pub type Role = engineer | approver | admin
pub Role is Json
pub Role is Row

// The first migration adds this account.
pub const admin_id = 1

data TokenOwner is Row { id: Int, role: Role }

// The admin's token is a setting. Every other is stored, as its hash.
pub fn sign_in(request: http.SignInRequest, admin_token: keys.Key) -> auth.SignIn<Text> {
  proof = auth.verify_key("ADMIN_TOKEN", request.bearer(), admin_token) catch e {
    return auth.key_unavailable(e)
  }

  if proof is not none {
    return auth.by_proof_lookup(proof, _ => :found("{admin_id}", Int(Role.admin)))
  }

  auth.by_hash(request.bearer(), hash => {
    owner = Accounts.whole().find_by_token<TokenOwner>("token_hash", hash) else return :unknown
    :found("{owner.id}", Int(owner.role))
  })
}

pub type Accounts {}

Accounts is tables.OfMember {
  name = "account"
  member_column = "id"
}

pub fn accounts_for_admin(admin: Staff<Text>) -> sql.Writable<Accounts, sql.Everyone> {
  Accounts.whole().for_staff(admin)
}

pub check Engineer { pub id: Int }

pub Engineer is verbs.Caller<Text> {
  checks = ["engineer"]

  fn admit(take by: SignedIn<Text>, _given: (), edit _tx: verbs.NoDatabase) -> Engineer {
    Engineer { id: account_with_role(by, :engineer) }
  }
}

pub check Approver { pub id: Int }

pub Approver is verbs.Caller<Text> {
  checks = ["approver"]

  fn admit(take by: SignedIn<Text>, _given: (), edit _tx: verbs.NoDatabase) -> Approver {
    Approver { id: account_with_role(by, :approver) }
  }
}

fn account_with_role(caller: SignedIn<Text>, role: Role) -> Int {
  if caller.role != Int(role) { fail error.forbidden("Only an {role} may do this.") }
  caller.id.to_int() else panic("sign_in gives an account's number")
}

// Waits for other writers, on any copy of the server, and holds them off until this transaction
// ends. The three batches of a cycle are about the same payments, so with finer locks or
// serializable transactions they would mostly deadlock or run again. Reads don't wait.
pub fn take_turn(edit tx: Tx) {
  _ = row.required(tx.one<Int>("select id from write_turn for update"))
}
