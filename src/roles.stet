// The roles that members have. Each includes those above it.
import error
import server/http
import server/saved_state { Tx }
import server/verbs

// Ranks are saved with the members, so they mustn't change.
pub table Role | rank: Int {
  visitor      | 0
  owner        | 1
  editor       | 2
  publisher    | 3
  admin        | 4
}

// A handler's first parameter says who may call it.
pub type Staff = http.Staff<Text>
pub type Editor = verbs.HasRole<Text, 2>
pub type Publisher = verbs.HasRole<Text, 3>
pub type Admin = verbs.HasRole<Text, 4>

pub fn acts_as(tx: Tx, role: Role) -> Bool { tx.role >= role.rank }

// Refuses the change unless it's made by `owner`, or by someone with at least this role.
pub fn permit_owner_or(tx: Tx, owner: Str, role: Role) {
  if tx.user_id != owner and not acts_as(tx, role) {
    fail error.forbidden("that needs the document's owner, or the role {role}", code: "not_owner")
  }
}
