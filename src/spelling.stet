// A posted expression matches a conclusion's declared one if they have the same gist.
import sql

const ignored_at_ends = ascii_set(" ()")

pub fn gist(expression: Str) -> Text { expression.trim_chars(ignored_at_ends).lower_ascii() }

// The same for a dependency's row and a conclusion's. The collation keeps `lower` to A to Z.
pub const gist_of_expression: Sql = `lower(btrim(expression, ' ()') collate "C")`
pub const gist_of_declared: Sql = `lower(btrim(declared, ' ()') collate "C")`
