// Which conclusion covers which dependency. `InForce.deciding` has the rule, and the rest ask it.
import sql { Row }
import server/db { Tx }
import ./access { Dependencies, Reach }
import ./dependencies { Dependency }
import ./spelling { gist, gist_of_declared, gist_of_expression }

// As much of a conclusion as a dependency's row has.
pub data Concluded { id: Int, concluded: Text }
pub Concluded is Row

// What a conclusion names. Without a version, that's every version.
pub data Scope { package: Text, version: Text?, gist: Text }

pub fn Scope.new(package: Str, version: Str?, expression: Str) -> Scope {
  Scope { package, version, gist: gist(expression) }
}

// The ids of each scope's current conclusions, oldest first. Only an earlier build can have left
// more than one.
pub type InForce { ids: Map<Scope, List<Int>> = Map() }

// A conclusion with a version beats one without, and then the newest wins.
pub fn InForce.deciding(self, scope: Scope) -> Int? {
  @newest(scope) else @newest(Scope { ..copy scope, version: none })
}

fn InForce.newest(self, scope: Scope) -> Int? { (try @ids.get(scope)).last() }

pub fn InForce.covering(self, dependency: Dependency) -> Int? {
  @deciding(Scope(dependency.package, dependency.version, dependency.expression))
}

// No spelling escapes a conclusion, and nor does any project.
claim every current: InForce, a: Dependency, b: Dependency {
  if a.package == b.package
      and a.version == b.version
      and gist(a.expression) == gist(b.expression) {
    current.covering(a) == current.covering(b)
  }
}

// Narrows a package's rows to those that are in the scope, and are decided as it is.
pub fn InForce.narrow(
  self,
  rows: sql.Writable<Dependencies>,
  scope: Scope,
) -> sql.Writable<Dependencies> {
  matching = rows.where("{gist_of_expression} = {scope.gist}")
  if scope.version is some(version) { return matching.where("version = {version}") }

  // With a subquery for these, the library would read the dependencies twice.
  var exceptions = List<Text>()
  usual = @deciding(scope)
  for other, _ in @ids {
    version = other.version else continue
    if @deciding(Scope { ..copy scope, version }) != usual { exceptions.push(version) }
  }

  matching.where("version <> all({exceptions})")
}

// Makes `id` the scope's only conclusion, and returns those that it had.
pub fn InForce.supersede(edit self, scope: Scope, id: Int) -> List<Int> {
  replace(edit @ids.get_or_insert(scope, []), [id])
}

fn InForce.add(edit self, scope: Scope, id: Int) { @ids.get_or_insert(scope, []).push(id) }

data Current is Row { id: Int, package: Text, version: Text?, declared: Text }

// Reads the conclusions for some packages. The organization has to be locked.
pub fn in_force(edit tx: Tx, reach: Reach, packages: [Text]) -> InForce {
  // `is true` has Postgres hash the packages, where it would otherwise join them.
  current = tx.all<Current>("""
    select id, package, version, declared from {reach.conclusions()}
    where ended_at is null and (package in (select unnest((select {packages}::text[])))) is true
    order by id
    """)

  var found = InForce {}
  for each in current {
    found.add(Scope(each.package, each.version, each.declared), each.id)
  }

  found
}

data Overlapping is Row { id: Int, version: Text? }

// Like `in_force`, but reads only the conclusions that could cover something in one scope.
pub fn in_force_within(edit tx: Tx, reach: Reach, scope: Scope) -> InForce {
  current = tx.all<Overlapping>("""
    select id, version from {reach.conclusions()}
    where ended_at is null and package = {scope.package}
      and (version = {scope.version}) is not false and {gist_of_declared} = {scope.gist}
    order by id
    """)

  var found = InForce {}
  for each in current {
    found.add(Scope { ..copy scope, version: each.version }, each.id)
  }

  found
}

// Gives each dependency the conclusion that covers it. Only the expressions that are needed are
// read.
pub fn apply(edit tx: Tx, reach: Reach, current: InForce, edit posted: [Dependency]) {
  claim if succeeds {
    every at, each in posted {
      dependencies.is_same(each, (old posted)[at]) and each.conclusion_id == current.covering(each)
    }
  }

  used = Set.of(posted.filter_map(each => current.covering(each))).keys()
  var expressions = Map<Int, Text>()
  if not used.is_empty() {
    found =
      tx.all<Concluded>("select id, concluded from {reach.conclusions()} where id = any({used})")
    expressions = Map.of(found, each => (each.id, copy each.concluded))
  }

  for edit each in posted {
    each.conclusion_id = current.covering(each)
    each.concluded = each.conclusion_id.map(id => copy expressions[id])
  }
}
