// Who may do what. Each role includes the ones above it in the table.
import json { Json }
import server/http
import server/verbs

// `rank` is the number that server/members saves, so don't change it.
pub table Role | rank: Int {
  reporter     | 0
  desk         | 1
  admin        | 2
}

pub Role is Json

pub fn Role.of_rank(rank: Int) -> Role {
  Role.all.first_where(role => role.rank == rank) else panic("a saved rank comes from a Role")
}

// A handler's first parameter is one of these.
pub type AnyMember = http.SignedIn<Text>
pub type Desk = verbs.HasRole<Text, 1>
pub type Admin = http.Staff<Text>
