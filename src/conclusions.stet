// A reviewer records a package's real license, for all of the organization's projects.
//
// Each dependency's row names the conclusion that covers it, and has a copy of its expression. A
// post or a re-check finds that for its own rows, and recording or ending a conclusion changes the
// rows that are stored. All hold the organization's lock, so none can miss another.
import error
import json { Json }
import sql { Row }
import server/db { Page, Tx }
import server/http { Created }
import server/owned
import server/row
import server/verbs { Verbs }
import ./access { Conclusions, Dependencies, Reach, Reviewer, Viewer }
import ./coverage { Concluded }
import ./database
import ./dependencies { ExpressionText, PackageName, PackageVersion }
import ./judging
import ./overrides { Reason }
import ./parameters { read_by }
import ./parser
import ./spelling { gist, gist_of_declared }

pub fn add_routes(edit router: http.Router<Text>) {
  // Each of these assesses an expression, which may be one of the hardest.
  router.with(http.Options { cpu: 2s }, group => {
    group.change("POST /conclusions", record)
    group.change("DELETE /conclusions/:id", end)
  })

  router.query("GET /conclusions", list_history)
}

data Conclusion is Json, Row {
  id: Int,
  package: Text,
  version: Text?,  // Without one, it's for every version.
  declared: Text,
  concluded: Text,
  reason: Text,
  reviewer: Text,
  reviewer_id: Text,  // A name can be used again once its owner has left.
  recorded_at: Moment,
  ended_by: Text?,  // Who replaced or ended it.
  ended_at: Moment?,
}

data NewConclusion is Json {
  package: PackageName,
  version: PackageVersion?,
  declared: ExpressionText,
  concluded: ExpressionText,
  reason: Reason,
}

fn record(reviewer: Reviewer, edit tx: Tx, new: NewConclusion) -> Created<Conclusion> {
  // It isn't answered until what it covers has been judged by its expression, which can be read.
  claim if succeeds {
    any judging.conclude(_, _, _, declared, given) returned _ {
      declared == new.declared and given is some(it) and it.concluded == new.concluded
    }
  }

  claim if succeeds { parser.parse(new.concluded) returns _ }

  _ = parser.parse(new.concluded) catch e {
    fail error.with_sentence(
      error.bad_request(code: "unreadable_expression"),
      `The concluded expression can't be read: {value}`,
      [("value", "line {e.line}, column {e.column}: {e.message}")],
    )
  }

  rows = access.editable_conclusions(reviewer)
  me = access.own_entry(reviewer.viewer, edit tx)
  now = database.now(edit tx)
  fingerprint = dependencies.fingerprint_of(new.package, new.version, new.declared)
  replaced = tx.execute_all<Int>("""
    update {rows} set ended_by = {me.name}, ended_at = {now}
    where ended_at is null and package = {new.package} and version is not distinct from {new.version}
      and {gist_of_declared} = {gist(new.declared)}
    returning id
    """)

  id = reviewer.viewer.new_id(edit tx)
  recorded = row.required(tx.execute_one<Conclusion>("""
    insert into {rows}
      (id, fingerprint, package, version, declared, concluded, reason, reviewer, reviewer_id,
        recorded_at)
    values (
      {id}, {fingerprint}, {new.package}, {new.version}, {new.declared}, {new.concluded},
      {new.reason}, {me.name}, {me.id}, {now})
    returning *
    """))

  covered = within_scope(reviewer, edit tx, recorded)
  concluded = Concluded { id, concluded: new.concluded }
  judging.conclude(reviewer, edit tx, covered, new.declared, concluded)
  judging.judge_left_over(reviewer, edit tx, new.package, replaced)
  Created(recorded)
}

fn end(reviewer: Reviewer, edit tx: Tx, id: Int) {
  claim if succeeds { judging.conclude returned _ }

  rows = access.editable_conclusions(reviewer)
  me = access.own_entry(reviewer.viewer, edit tx)
  now = database.now(edit tx)
  ended = error.found(tx.execute_one<Conclusion>("""
    update {rows} set ended_by = {me.name}, ended_at = {now}
    where id = {id} and ended_at is null returning *
    """))

  // Its dependencies fall back on the next that covers them, if there's still one.
  fallback = tx.one<Concluded>("""
    select id, concluded from {matching(reviewer, ended.package, ended.declared)}
    where version = {ended.version} or version is null order by version is null, id desc limit 1
    """)
  uncovered = within_scope(reviewer, edit tx, ended).where("conclusion_id = {id}")
  judging.conclude(reviewer, edit tx, uncovered, ended.declared, fallback)
  judging.judge_left_over(reviewer, edit tx, ended.package, [id])
}

// The package's current conclusions whose declared expression matches, whatever their version.
fn matching(reviewer: Reviewer, package: Str, declared: Str) -> sql.Rows<Conclusions> {
  reviewer.viewer.reach().conclusions().where("""
    ended_at is null and package = {package} and {gist_of_declared} = {gist(declared)}
    """)
}

// The dependencies that have the conclusion's package and version. One without a version leaves out
// the versions that have their own.
fn within_scope(
  reviewer: Reviewer,
  edit tx: Tx,
  conclusion: Conclusion,
) -> sql.Writable<Dependencies> {
  rows = access.dependencies_to_conclude(reviewer, conclusion.package)
  if conclusion.version is some(version) { return rows.where("version = {version}") }

  // With a subquery, the library would read the dependencies twice.
  others = matching(reviewer, conclusion.package, conclusion.declared)
  versions = tx.all<Text?>("select version from {others}").filter_map(each => copy each)
  rows.where("version <> all({versions})")
}

type Paging = owned.Wanted<100>

fn list_history(
  viewer: Viewer,
  edit tx: Tx,
  request: http.Request,
  paging: Paging,
) -> Page<Conclusion> {
  parameters.refuse_others(request, read_by<Paging>)
  tx.page<Conclusion>(viewer.reach().conclusions(), "id desc", paging.page())
}
