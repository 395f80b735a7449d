// A dependency as it's stored, and the limits on its texts.
import codec
import json
import sha256
import sql { Row }

// Postgres can't store a NUL.
type Storable = Text where not it.contains("\u{0}"), "can't have a NUL"

pub type PackageName = Storable
  where not it.is_blank() and it.size <= 1_024, "must be 1 to 1024 bytes"

pub type PackageVersion = Storable where it.size <= 256, "must be at most 256 bytes"
pub type ExpressionText = Text where it.size <= 8_192, "must be at most 8192 bytes"

// A row's package, version and expression never change. If one does, that's another row, with
// another id and fingerprint. An acceptance of the old one doesn't cover it, though a rejection or
// a conclusion may.
pub data Dependency {
  id: Int,
  project_id: Int,
  fingerprint: Text,
  package: Text,
  version: Text,
  expression: Text,

  // The conclusion that covers it. These are only ever saved together with the assessment.
  conclusion_id: Int? = none,
  concluded: Text? = none,
}

pub Dependency is Row

pub const columns: Sql =
  "id, project_id, fingerprint, package, version, expression, conclusion_id, concluded"

// Whether they differ in nothing but their conclusion.
pub spec fn is_same(a: Dependency, b: Dependency) -> Bool {
  a == Dependency { ..b, conclusion_id: a.conclusion_id, concluded: a.concluded }
}

// It's short enough for an index. Only a conclusion can be without a version.
pub fn fingerprint_of(package: Str, version: Str?, expression: Str) -> Text {
  codec.hex(sha256.sha256(json.encode([some(package), version, some(expression)])))
}
