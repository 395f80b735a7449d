// A reviewer accepts or rejects a dependency, whatever the policy says of it.
//
// An acceptance is tied to its dependency's fingerprint, so it never covers another version or
// expression, and it's set aside while the concluded expression isn't the one that its reviewer
// saw. A rejection covers its package and version, whatever is posted or concluded of them. Each
// has its own copy of what its reviewer saw, and of their name, since it outlasts them.
import error
import json { Json }
import sql { Row }
import unicode
import server/db { Page, Tx }
import server/http { Created }
import server/owned
import server/row
import server/verbs { Verbs }
import ./access { Reviewer, Viewer }
import ./database
import ./dependencies { Dependency }
import ./parameters { read_by }

pub fn add_routes(edit router: http.Router<Text>) {
  router.change("POST /findings/:id/override", record)
  router.change("DELETE /findings/:id/override", withdraw)
  router.query("GET /overrides", list_history)
}

pub type Decision = accepted | rejected
pub Decision is Json
pub Decision is Row

data Override is Json, Row {
  id: Int,
  project_id: Int,
  package: Text,
  version: Text,
  expression: Text,
  concluded: Text?,
  decision: Decision,
  reason: Text,
  reviewer: Text,
  reviewer_id: Text,  // A name can be used again once its owner has left.
  recorded_at: Moment,
  ended_by: Text?,  // Who replaced or withdrew it.
  ended_at: Moment?,
}

pub type Reason = Text
  where not unicode.trim(it).is_empty() and it.char_count() <= 4_000, "must be 1 to 4000 characters"

data NewOverride is Json { decision: Decision, reason: Reason, concluded: Text? }

// `id` is the finding's.
fn record(reviewer: Reviewer, edit tx: Tx, id: Int, new: NewOverride) -> Created<Override> {
  dependency = subject(reviewer, edit tx, id)
  if new.concluded != dependency.concluded {
    fail error.conflict(
      "`concluded` has to be the finding's concluded expression, or be left out if it has none.",
      code: "conclusion_changed",
    )
  }

  me = access.own_entry(reviewer.viewer, edit tx)
  now = database.now(edit tx)
  tx.execute(ending(reviewer, me.name, now, dependency))
  override_id = reviewer.viewer.new_id(edit tx)
  Created(row.required(tx.execute_one<Override>("""
    insert into {access.editable_overrides(reviewer)}
      (id, project_id, fingerprint, package, version, expression, concluded, decision, reason,
        reviewer, reviewer_id, recorded_at)
    values (
      {override_id}, {dependency.project_id}, {dependency.fingerprint}, {dependency.package},
      {dependency.version}, {dependency.expression}, {new.concluded}, {new.decision}, {new.reason},
      {me.name}, {me.id}, {now})
    returning *
    """)))
}

fn withdraw(reviewer: Reviewer, edit tx: Tx, id: Int) {
  dependency = subject(reviewer, edit tx, id)
  me = access.own_entry(reviewer.viewer, edit tx)
  now = database.now(edit tx)
  tx.must_change(ending(reviewer, me.name, now, dependency))
}

fn subject(reviewer: Reviewer, edit tx: Tx, finding_id: Int) -> Dependency {
  rows = reviewer.viewer.reach().dependencies()
  error.found(tx.one<Dependency>("select * from {rows} where id = {finding_id}"))
}

// Ends the dependency's own override, even if that's set aside, and every rejection that covers it.
fn ending(reviewer: Reviewer, name: Str, at: Moment, dependency: Dependency) -> sql.Statement {
  """
    update {access.editable_overrides(reviewer)} set ended_by = {name}, ended_at = {at}
    where project_id = {dependency.project_id} and ended_at is null and (
      fingerprint = {dependency.fingerprint}
      or decision = 'rejected' and package = {dependency.package} and version = {dependency.version})
    """
}

type Paging = owned.Wanted<100>

fn list_history(
  viewer: Viewer,
  edit tx: Tx,
  request: http.Request,
  paging: Paging,
) -> Page<Override> {
  parameters.refuse_others(request, read_by<Paging>)
  tx.page<Override>(viewer.reach().overrides(), "id desc", paging.page())
}
