// Who may do what. A route names the lowest role that may call it, and higher roles may too.
import server/verbs

pub table Role | level: Int {
  customer     | 0
  analyst      | 1
  editor       | 2
  admin        | 3
}

pub type Editor = verbs.HasRole<Text, 2>
