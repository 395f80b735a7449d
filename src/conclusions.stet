// A reviewer records a package's real license, for all of the organization's projects.
//
// A conclusion is only ever ended, and has its own copy of its reviewer's name, since it outlasts
// them.
import error
import json { Json }
import sql { Row }
import server/db { Page, Tx }
import server/http { Created }
import server/owned
import server/row
import server/verbs { Verbs }
import ./access { Reviewer, Viewer }
import ./database
import ./dependencies { ExpressionText, PackageName, PackageVersion }
import ./overrides { Reason }
import ./parameters { read_by }
import ./parser

pub fn add_routes(edit router: http.Router<Text>) {
  router.change("POST /conclusions", record)
  router.change("DELETE /conclusions/:id", end)
  router.query("GET /conclusions", list_history)
}

data Conclusion is Json, Row {
  id: Int,
  package: Text,
  version: Text?,  // Without one, it's for every version.
  declared: Text,
  concluded: Text,
  reason: Text,
  reviewer: Text,
  reviewer_id: Text,  // A name can be used again once its owner has left.
  recorded_at: Moment,
  ended_by: Text?,  // Who replaced or ended it.
  ended_at: Moment?,
}

data NewConclusion is Json {
  package: PackageName,
  version: PackageVersion?,
  declared: ExpressionText,
  concluded: ExpressionText,
  reason: Reason,
}

fn record(reviewer: Reviewer, edit tx: Tx, new: NewConclusion) -> Created<Conclusion> {
  _ = parser.parse(new.concluded) catch e {
    fail error.with_sentence(
      error.bad_request(code: "unreadable_expression"),
      `The concluded expression can't be read: {value}`,
      [("value", "line {e.line}, column {e.column}: {e.message}")],
    )
  }

  rows = access.editable_conclusions(reviewer)
  me = access.own_entry(reviewer.viewer, edit tx)
  now = database.now(edit tx)
  fingerprint = dependencies.fingerprint_of(new.package, new.version, new.declared)
  tx.execute("""
    update {rows} set ended_by = {me.name}, ended_at = {now}
    where fingerprint = {fingerprint} and ended_at is null
    """)

  id = reviewer.viewer.new_id(edit tx)
  Created(row.required(tx.execute_one<Conclusion>("""
    insert into {rows}
      (id, fingerprint, package, version, declared, concluded, reason, reviewer, reviewer_id,
        recorded_at)
    values (
      {id}, {fingerprint}, {new.package}, {new.version}, {new.declared}, {new.concluded},
      {new.reason}, {me.name}, {me.id}, {now})
    returning *
    """)))
}

fn end(reviewer: Reviewer, edit tx: Tx, id: Int) {
  me = access.own_entry(reviewer.viewer, edit tx)
  now = database.now(edit tx)
  tx.must_change("""
    update {access.editable_conclusions(reviewer)} set ended_by = {me.name}, ended_at = {now}
    where id = {id} and ended_at is null
    """)
}

type Paging = owned.Wanted<100>

fn list_history(
  viewer: Viewer,
  edit tx: Tx,
  request: http.Request,
  paging: Paging,
) -> Page<Conclusion> {
  parameters.refuse_others(request, read_by<Paging>)
  tx.page<Conclusion>(viewer.reach().conclusions(), "id desc", paging.page())
}
