// The project's name and tolerances, as a row of text.
import ../rules/project { Refusal }
import ../rules/records { Records, Tolerances }
import ./row { Field, Row, row_of }

pub const setting_fields: List<Field> = [:title, :bearing, :min_joint, :max_joint]

pub fn as_row(records: Records) -> Row {
  limits = records.tolerances
  row_of([
    (:title, records.title),
    (:bearing, "{limits.bearing}"),
    (:min_joint, "{limits.min_joint}"),
    (:max_joint, "{limits.max_joint}"),
  ])
}

pub fn put(edit records: Records, row: Row) {
  (min_joint, max_joint) = (row.limit(:min_joint), row.limit(:max_joint))
  if min_joint > max_joint {
    fail Refusal { reason: "The narrowest joint can't be wider than the widest." }
  }

  records.title = row.required(:title)
  records.tolerances = Tolerances { bearing: row.limit(:bearing), min_joint, max_joint }
}
