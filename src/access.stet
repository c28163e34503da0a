// Who may do what. A route names the lowest role that may call it, and higher roles may too.
import json { Json }
import server/http
import server/verbs

pub table Role | level: Int {
  customer     | 0
  analyst      | 1
  editor       | 2
  admin        | 3
}

pub Role is Json

pub fn Role.at_level(level: Int) -> Role {
  Role.all.first_where(role => role.level == level) else panic("only a Role's level is ever saved")
}

pub type Analyst = verbs.HasRole<Text, 1>
pub type Editor = verbs.HasRole<Text, 2>
pub type Admin = http.Staff<Text>
