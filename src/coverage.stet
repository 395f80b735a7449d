// Which conclusion covers which dependency.
import sql { Row }
import server/db { Tx }
import ./access { Reach }
import ./dependencies { Dependency }
import ./spelling { gist }

// As much of a conclusion as a dependency's row has.
pub data Concluded { id: Int, concluded: Text }
pub Concluded is Row

data Scope { package: Text, version: Text?, gist: Text }

// The id of the current conclusion for each scope. An earlier build may have left several, and then
// it's the newest.
pub type InForce { ids: Map<Scope, Int> }

data Current is Row { id: Int, package: Text, version: Text?, declared: Text }

// Reads those for some packages. The organization has to be locked.
pub fn in_force(edit tx: Tx, reach: Reach, packages: [Text]) -> InForce {
  // `is true` has Postgres hash the packages, where it would otherwise join them.
  current = tx.all<Current>("""
    select id, package, version, declared from {reach.conclusions()}
    where ended_at is null and (package in (select unnest((select {packages}::text[])))) is true
    order by id
    """)

  var ids = Map<Scope, Int>()
  for each in current {
    ids[Scope { package: each.package, version: each.version, gist: gist(each.declared) }] = each.id
  }

  InForce { ids }
}

pub fn InForce.covering(self, dependency: Dependency) -> Int? {
  own = Scope {
    package: dependency.package,
    version: dependency.version,
    gist: gist(dependency.expression),
  }

  @ids.get(own) else @ids.get(Scope { ..copy own, version: none })
}

// No spelling escapes a conclusion, and nor does any project.
claim every current: InForce, a: Dependency, b: Dependency {
  if a.package == b.package
      and a.version == b.version
      and gist(a.expression) == gist(b.expression) {
    current.covering(a) == current.covering(b)
  }
}

// Gives each dependency the conclusion that covers it. Only the expressions that are needed are
// read.
pub fn apply(edit tx: Tx, reach: Reach, current: InForce, edit posted: [Dependency]) {
  claim if succeeds {
    every at, each in posted {
      dependencies.is_same(each, (old posted)[at]) and each.conclusion_id == current.covering(each)
    }
  }

  used = Set.of(posted.filter_map(each => current.covering(each))).keys()
  var expressions = Map<Int, Text>()
  if not used.is_empty() {
    found =
      tx.all<Concluded>("select id, concluded from {reach.conclusions()} where id = any({used})")
    expressions = Map.of(found, each => (each.id, copy each.concluded))
  }

  for edit each in posted {
    each.conclusion_id = current.covering(each)
    each.concluded = each.conclusion_id.map(id => copy expressions[id])
  }
}
