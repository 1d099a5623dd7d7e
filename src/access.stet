// Who may do what. Everyone who is signed in works at the one observatory, and may read it all.
import json { Json }
import server/http
import server/verbs

const scientist_level = 1
pub const admin_level = 2

// Each role may do all that the lower ones may. The accounts store the level.
pub table Role | level: Int {
  operator     | 0
  scientist    | scientist_level
  admin        | admin_level
}

pub Role is Json

// `State.rules` compares levels as the routes do, so it wouldn't notice a slip in this table.
claim every role: Role {
  (role.level >= Role.scientist.level) == (role is :scientist | :admin)
}

pub fn Role.at_level(level: Int) -> Role {
  Role.all.first_where(role => role.level == level) else panic("accounts only get a Role's level")
}

// A handler's first parameter is one of these.
pub type Operator = http.SignedIn<Text>
pub type Scientist = verbs.HasRole<Text, scientist_level>
pub type Admin = http.Staff<Text>
