// A reviewer records a package's real license, for all of the organization's projects.
//
// Each dependency's row names the conclusion that covers it, and has a copy of its expression. A
// post finds that for the rows that it saves, and recording or ending a conclusion changes the rows
// that are stored. Both hold the organization's lock, so neither can miss the other.
import error
import json { Json }
import sql { Row }
import server/db { Page, Tx }
import server/http { Created }
import server/owned
import server/row
import server/verbs { Verbs }
import ./access { Reach, Reviewer, Viewer }
import ./database
import ./dependencies { Dependency, ExpressionText, PackageName, PackageVersion }
import ./overrides { Reason }
import ./parameters { read_by }
import ./parser

pub fn add_routes(edit router: http.Router<Text>) {
  // Each of these assesses an expression, which may be one of the hardest.
  router.with(http.Options { cpu: 2s }, group => {
    group.change("POST /conclusions", record)
    group.change("DELETE /conclusions/:id", end)
  })

  router.query("GET /conclusions", list_history)
}

data Conclusion is Json, Row {
  id: Int,
  package: Text,
  version: Text?,  // Without one, it's for every version.
  declared: Text,
  concluded: Text,
  reason: Text,
  reviewer: Text,
  reviewer_id: Text,  // A name can be used again once its owner has left.
  recorded_at: Moment,
  ended_by: Text?,  // Who replaced or ended it.
  ended_at: Moment?,
}

// As much of a conclusion as a dependency's row has.
pub data Concluded { id: Int, concluded: Text }
pub Concluded is Row

data NewConclusion is Json {
  package: PackageName,
  version: PackageVersion?,
  declared: ExpressionText,
  concluded: ExpressionText,
  reason: Reason,
}

fn record(reviewer: Reviewer, edit tx: Tx, new: NewConclusion) -> Created<Conclusion> {
  // It isn't answered until what it covers has been judged by its expression, which can be read.
  claim if succeeds {
    any dependencies.conclude(_, _, _, declared, given) returned _ {
      declared == new.declared and given is some(it) and it.concluded == new.concluded
    }
  }

  claim if succeeds { parser.parse(new.concluded) returns _ }

  _ = parser.parse(new.concluded) catch e {
    fail error.with_sentence(
      error.bad_request(code: "unreadable_expression"),
      `The concluded expression can't be read: {value}`,
      [("value", "line {e.line}, column {e.column}: {e.message}")],
    )
  }

  rows = access.editable_conclusions(reviewer)
  me = access.own_entry(reviewer.viewer, edit tx)
  now = database.now(edit tx)
  fingerprint = dependencies.fingerprint_of(new.package, new.version, new.declared)
  replaced = tx.execute_one<Int>("""
    update {rows} set ended_by = {me.name}, ended_at = {now}
    where fingerprint = {fingerprint} and ended_at is null returning id
    """)

  id = reviewer.viewer.new_id(edit tx)
  recorded = row.required(tx.execute_one<Conclusion>("""
    insert into {rows}
      (id, fingerprint, package, version, declared, concluded, reason, reviewer, reviewer_id,
        recorded_at)
    values (
      {id}, {fingerprint}, {new.package}, {new.version}, {new.declared}, {new.concluded},
      {new.reason}, {me.name}, {me.id}, {now})
    returning *
    """))

  // One without a version leaves alone the dependencies that have one for their own version.
  covered = access.dependencies_to_conclude(reviewer, new.package).where(match new.version {
    some(version) => "version = {version}"
    none => "conclusion_id is null or conclusion_id = {replaced}"
  })

  concluded = Concluded { id, concluded: new.concluded }
  dependencies.conclude(reviewer, edit tx, covered, new.declared, concluded)
  Created(recorded)
}

fn end(reviewer: Reviewer, edit tx: Tx, id: Int) {
  claim if succeeds { dependencies.conclude returned _ }

  rows = access.editable_conclusions(reviewer)
  me = access.own_entry(reviewer.viewer, edit tx)
  now = database.now(edit tx)
  ended = error.found(tx.execute_one<Conclusion>("""
    update {rows} set ended_by = {me.name}, ended_at = {now}
    where id = {id} and ended_at is null returning *
    """))

  // Its dependencies fall back on the one for every version, if there's still one.
  every_version = dependencies.fingerprint_of(ended.package, none, ended.declared)
  fallback = tx.one<Concluded>("""
    select id, concluded from {rows} where fingerprint = {every_version} and ended_at is null
    """)
  uncovered = access.dependencies_to_conclude(reviewer, ended.package).where("conclusion_id = {id}")
  dependencies.conclude(reviewer, edit tx, uncovered, ended.declared, fallback)
}

data Current is Row { fingerprint: Text, id: Int }

// Gives each posted dependency the conclusion that covers it. The organization has to be locked.
// They're matched here and not by a join, and only the expressions that are needed are read.
pub fn apply(edit tx: Tx, reach: Reach, edit posted: [Dependency]) {
  if posted.is_empty() { return }

  rows = reach.conclusions()
  current = tx.all<Current>("select fingerprint, id from {rows} where ended_at is null")
  if current.is_empty() { return }

  ids = Map.of(current, each => (copy each.fingerprint, each.id))
  for edit each in posted {
    each.conclusion_id = ids.get(each.fingerprint)
      else ids.get(dependencies.fingerprint_of(each.package, none, each.expression))
  }

  used = Set.of(posted.filter_map(each => each.conclusion_id)).keys()
  found = tx.all<Concluded>("select id, concluded from {rows} where id = any({used})")
  expressions = Map.of(found, each => (each.id, copy each.concluded))
  for edit each in posted {
    if each.conclusion_id is some(id) { each.concluded = expressions[id] }
  }
}

type Paging = owned.Wanted<100>

fn list_history(
  viewer: Viewer,
  edit tx: Tx,
  request: http.Request,
  paging: Paging,
) -> Page<Conclusion> {
  parameters.refuse_others(request, read_by<Paging>)
  tx.page<Conclusion>(viewer.reach().conclusions(), "id desc", paging.page())
}
