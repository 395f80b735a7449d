// What a filter may name. Its checks and its SQL both go by these.
import filters { Operand }
import server/db_query

pub table Field | kind: db_query.Kind {
  id            | :int
  project       | :text
  package       | :text
  version       | :text
  expression    | :text
  concluded     | :text
  status        | :text
  override      | :text
  is_smallest   | :bool
  is_stale      | :bool
  is_compliant  | :bool
}

// What it may name inside `license.any(…)`.
pub table LicenseField | kind: db_query.Kind {
  id                   | :text
  finding_id           | :int
}

// A license is that of the nearest `license.any(…)`, or of one that many levels further out.
pub type Meaning = field(Field) | license(levels_up: Size)

// `depth` is how many `license.any(…)` the operand is inside. Returns none unless it's a known
// name.
pub fn meaning(operand: Operand, depth: Int) -> Meaning? {
  :field(name) = operand else return none
  if name.levels_up >= depth { return :field(try Field.from_name(name.text)) }
  match try LicenseField.from_name(name.text) {
    :id => :license(name.levels_up)
    :finding_id => :field(:id)
  }
}
