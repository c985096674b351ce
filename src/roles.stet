// The roles that members have. Each includes those above it.
import server/http
import server/verbs

// Ranks are saved with the members, so they mustn't change.
pub table Role | rank: Int {
  visitor      | 0
  owner        | 1
  editor       | 2
  publisher    | 3
  admin        | 4
}

// A handler's first parameter says who may call it.
pub type Staff = http.Staff<Text>
pub type Editor = verbs.HasRole<Text, 2>
