// A reviewer records a package's real license, for all of the organization's projects.
//
// Each dependency's row names the conclusion that covers it, and has a copy of its expression. A
// post or a re-check finds that for its own rows, and recording or ending a conclusion changes the
// rows that are stored. All hold the organization's lock, so none can miss another.
import error
import json { Json }
import sql { Row }
import server/db { Page, Tx }
import server/http { Created }
import server/owned
import server/row
import server/verbs { Verbs }
import ./access { Conclusions, Dependencies, Reach, Reviewer, Viewer }
import ./database
import ./dependencies { Dependency, ExpressionText, PackageName, PackageVersion }
import ./overrides { Reason }
import ./parameters { read_by }
import ./parser
import ./spelling { gist, gist_of_declared }

pub fn add_routes(edit router: http.Router<Text>) {
  // Each of these assesses an expression, which may be one of the hardest.
  router.with(http.Options { cpu: 2s }, group => {
    group.change("POST /conclusions", record)
    group.change("DELETE /conclusions/:id", end)
  })

  router.query("GET /conclusions", list_history)
}

data Conclusion is Json, Row {
  id: Int,
  package: Text,
  version: Text?,  // Without one, it's for every version.
  declared: Text,
  concluded: Text,
  reason: Text,
  reviewer: Text,
  reviewer_id: Text,  // A name can be used again once its owner has left.
  recorded_at: Moment,
  ended_by: Text?,  // Who replaced or ended it.
  ended_at: Moment?,
}

// As much of a conclusion as a dependency's row has.
pub data Concluded { id: Int, concluded: Text }
pub Concluded is Row

data NewConclusion is Json {
  package: PackageName,
  version: PackageVersion?,
  declared: ExpressionText,
  concluded: ExpressionText,
  reason: Reason,
}

fn record(reviewer: Reviewer, edit tx: Tx, new: NewConclusion) -> Created<Conclusion> {
  // It isn't answered until what it covers has been judged by its expression, which can be read.
  claim if succeeds {
    any dependencies.conclude(_, _, _, declared, given) returned _ {
      declared == new.declared and given is some(it) and it.concluded == new.concluded
    }
  }

  claim if succeeds { parser.parse(new.concluded) returns _ }

  _ = parser.parse(new.concluded) catch e {
    fail error.with_sentence(
      error.bad_request(code: "unreadable_expression"),
      `The concluded expression can't be read: {value}`,
      [("value", "line {e.line}, column {e.column}: {e.message}")],
    )
  }

  rows = access.editable_conclusions(reviewer)
  me = access.own_entry(reviewer.viewer, edit tx)
  now = database.now(edit tx)
  fingerprint = dependencies.fingerprint_of(new.package, new.version, new.declared)
  replaced = tx.execute_all<Int>("""
    update {rows} set ended_by = {me.name}, ended_at = {now}
    where ended_at is null and package = {new.package} and version is not distinct from {new.version}
      and {gist_of_declared} = {gist(new.declared)}
    returning id
    """)

  id = reviewer.viewer.new_id(edit tx)
  recorded = row.required(tx.execute_one<Conclusion>("""
    insert into {rows}
      (id, fingerprint, package, version, declared, concluded, reason, reviewer, reviewer_id,
        recorded_at)
    values (
      {id}, {fingerprint}, {new.package}, {new.version}, {new.declared}, {new.concluded},
      {new.reason}, {me.name}, {me.id}, {now})
    returning *
    """))

  covered = within_scope(reviewer, edit tx, recorded)
  concluded = Concluded { id, concluded: new.concluded }
  dependencies.conclude(reviewer, edit tx, covered, new.declared, concluded)
  dependencies.judge_left_over(reviewer, edit tx, new.package, replaced)
  Created(recorded)
}

fn end(reviewer: Reviewer, edit tx: Tx, id: Int) {
  claim if succeeds { dependencies.conclude returned _ }

  rows = access.editable_conclusions(reviewer)
  me = access.own_entry(reviewer.viewer, edit tx)
  now = database.now(edit tx)
  ended = error.found(tx.execute_one<Conclusion>("""
    update {rows} set ended_by = {me.name}, ended_at = {now}
    where id = {id} and ended_at is null returning *
    """))

  // Its dependencies fall back on the next that covers them, if there's still one.
  fallback = tx.one<Concluded>("""
    select id, concluded from {matching(reviewer, ended.package, ended.declared)}
    where version = {ended.version} or version is null order by version is null, id desc limit 1
    """)
  uncovered = within_scope(reviewer, edit tx, ended).where("conclusion_id = {id}")
  dependencies.conclude(reviewer, edit tx, uncovered, ended.declared, fallback)
  dependencies.judge_left_over(reviewer, edit tx, ended.package, [id])
}

// The package's current conclusions whose declared expression matches, whatever their version.
fn matching(reviewer: Reviewer, package: Str, declared: Str) -> sql.Rows<Conclusions> {
  reviewer.viewer.reach().conclusions().where("""
    ended_at is null and package = {package} and {gist_of_declared} = {gist(declared)}
    """)
}

// The dependencies that have the conclusion's package and version. One without a version leaves out
// the versions that have their own.
fn within_scope(
  reviewer: Reviewer,
  edit tx: Tx,
  conclusion: Conclusion,
) -> sql.Writable<Dependencies> {
  rows = access.dependencies_to_conclude(reviewer, conclusion.package)
  if conclusion.version is some(version) { return rows.where("version = {version}") }

  // With a subquery, the library would read the dependencies twice.
  others = matching(reviewer, conclusion.package, conclusion.declared)
  versions = tx.all<Text?>("select version from {others}").filter_map(each => copy each)
  rows.where("version <> all({versions})")
}

data Scope { package: Text, version: Text?, gist: Text }

// The id of the current conclusion for each scope. An earlier build may have left several, and then
// it's the newest.
pub type InForce { ids: Map<Scope, Int> }

data Current is Row { id: Int, package: Text, version: Text?, declared: Text }

// Reads those for some packages. The organization has to be locked.
pub fn in_force(edit tx: Tx, reach: Reach, packages: [Text]) -> InForce {
  // `is true` has Postgres hash the packages, where it would otherwise join them.
  current = tx.all<Current>("""
    select id, package, version, declared from {reach.conclusions()}
    where ended_at is null and (package in (select unnest((select {packages}::text[])))) is true
    order by id
    """)

  var ids = Map<Scope, Int>()
  for each in current {
    ids[Scope { package: each.package, version: each.version, gist: gist(each.declared) }] = each.id
  }

  InForce { ids }
}

pub fn InForce.covering(self, dependency: Dependency) -> Int? {
  own = Scope {
    package: dependency.package,
    version: dependency.version,
    gist: gist(dependency.expression),
  }

  @ids.get(own) else @ids.get(Scope { ..copy own, version: none })
}

// No spelling escapes a conclusion, and nor does any project.
claim every current: InForce, a: Dependency, b: Dependency {
  if a.package == b.package
      and a.version == b.version
      and gist(a.expression) == gist(b.expression) {
    current.covering(a) == current.covering(b)
  }
}

// Gives each dependency the conclusion that covers it. Only the expressions that are needed are
// read.
pub fn apply(edit tx: Tx, reach: Reach, current: InForce, edit posted: [Dependency]) {
  claim if succeeds {
    every at, each in posted {
      dependencies.is_same(each, (old posted)[at]) and each.conclusion_id == current.covering(each)
    }
  }

  used = Set.of(posted.filter_map(each => current.covering(each))).keys()
  var expressions = Map<Int, Text>()
  if not used.is_empty() {
    found =
      tx.all<Concluded>("select id, concluded from {reach.conclusions()} where id = any({used})")
    expressions = Map.of(found, each => (each.id, copy each.concluded))
  }

  for edit each in posted {
    each.conclusion_id = current.covering(each)
    each.concluded = each.conclusion_id.map(id => copy expressions[id])
  }
}

type Paging = owned.Wanted<100>

fn list_history(
  viewer: Viewer,
  edit tx: Tx,
  request: http.Request,
  paging: Paging,
) -> Page<Conclusion> {
  parameters.refuse_others(request, read_by<Paging>)
  tx.page<Conclusion>(viewer.reach().conclusions(), "id desc", paging.page())
}
