// A reviewer records a package's real license, for all of the organization's projects.
//
// Each dependency's row names the conclusion that covers it, and has a copy of its expression. A
// post or a re-check finds that for its own rows, and recording or ending a conclusion changes the
// rows that are stored. All hold the organization's lock, so none can miss another.
import error
import json { Json }
import sql { Row }
import server/db { Page, Tx }
import server/http { Created }
import server/owned
import server/row
import server/verbs { Verbs }
import ./access { Reviewer, Viewer }
import ./coverage { Concluded, InForce, Scope }
import ./database
import ./dependencies { Dependency, ExpressionText, PackageName, PackageVersion }
import ./judging
import ./overrides { Reason }
import ./parameters { read_by }
import ./parser
import ./policies

pub fn add_routes(edit router: http.Router<Text>) {
  // Each of these assesses an expression, which may be one of the hardest.
  router.with(http.Options { cpu: 2s }, group => {
    group.change("POST /conclusions", record)
    group.change("DELETE /conclusions/:id", end)
  })

  router.query("GET /conclusions", list_history)
}

data Conclusion is Json, Row {
  id: Int,
  package: Text,
  version: Text?,  // Without one, it's for every version.
  declared: Text,
  concluded: Text,
  reason: Text,
  reviewer: Text,
  reviewer_id: Text,  // A name can be used again once its owner has left.
  recorded_at: Moment,
  ended_by: Text?,  // Who replaced or ended it.
  ended_at: Moment?,
}

data NewConclusion is Json {
  package: PackageName,
  version: PackageVersion?,
  declared: ExpressionText,
  concluded: ExpressionText,
  reason: Reason,
}

fn record(reviewer: Reviewer, edit tx: Tx, new: NewConclusion) -> Created<Conclusion> {
  // It isn't answered until what it covers has been judged by its expression, which can be read.
  claim if succeeds {
    any judge_again(_, _, _, scope, change) returned _ {
      scope == Scope(new.package, new.version, new.declared)
        and change is :recorded(given, _)
        and given.concluded == new.concluded
    }
  }

  claim if succeeds { parser.parse(new.concluded) returns _ }

  _ = parser.parse(new.concluded) catch e {
    fail error.with_sentence(
      error.bad_request(code: "unreadable_expression"),
      `The concluded expression can't be read: {value}`,
      [("value", "line {e.line}, column {e.column}: {e.message}")],
    )
  }

  rows = access.editable_conclusions(reviewer)
  me = access.own_entry(reviewer.viewer, edit tx)
  now = database.now(edit tx)
  id = reviewer.viewer.new_id(edit tx)

  scope = Scope(new.package, new.version, new.declared)
  var in_force = coverage.in_force_within(edit tx, reviewer.viewer.reach(), scope)
  replaced = in_force.supersede(scope, id)
  if not replaced.is_empty() {
    tx.execute(
      "update {rows} set ended_by = {me.name}, ended_at = {now} where id = any({replaced})"
    )
  }

  fingerprint = dependencies.fingerprint_of(new.package, new.version, new.declared)
  recorded = row.required(tx.execute_one<Conclusion>("""
    insert into {rows}
      (id, fingerprint, package, version, declared, concluded, reason, reviewer, reviewer_id,
        recorded_at)
    values (
      {id}, {fingerprint}, {new.package}, {new.version}, {new.declared}, {new.concluded},
      {new.reason}, {me.name}, {me.id}, {now})
    returning *
    """))

  concluded = Concluded { id, concluded: new.concluded }
  judge_again(reviewer, edit tx, in_force, scope, :recorded(concluded, replaced))
  Created(recorded)
}

fn end(reviewer: Reviewer, edit tx: Tx, id: Int) {
  claim if succeeds { judge_again returned _ }

  rows = access.editable_conclusions(reviewer)
  me = access.own_entry(reviewer.viewer, edit tx)
  now = database.now(edit tx)
  ended = error.found(tx.execute_one<Conclusion>("""
    update {rows} set ended_by = {me.name}, ended_at = {now}
    where id = {id} and ended_at is null returning *
    """))

  scope = Scope(ended.package, ended.version, ended.declared)
  in_force = coverage.in_force_within(edit tx, reviewer.viewer.reach(), scope)
  judge_again(reviewer, edit tx, in_force, scope, :ended(id, ended.declared))
}

type Change = recorded(new: Concluded, replaced: List<Int>) | ended(id: Int, declared: Text)

fn Change.ended_ids(self) -> List<Int> {
  match self {
    :recorded(_, replaced) => replaced
    :ended(id, _) => [id]
  }
}

// Brings the stored dependencies up to date with a change to a scope's conclusions. `in_force` is
// from after the change.
fn judge_again(reviewer: Reviewer, edit tx: Tx, in_force: InForce, scope: Scope, change: Change) {
  claim before judging.save_as_concluded(_, _, _, used) { last policies.current returned used }
  claim before judging.save_as_posted(_, _, _, used) { last policies.current returned used }
  claim before judging.assess_and_save(_, _, _, used) { last policies.current returned used }
  claim if succeeds {
    any InForce.narrow(_, _, within) returned _ { within == scope }
  }

  claim if succeeds {
    match change {
      :recorded(new, _) => any judging.save_as_concluded(_, _, given, _) returned _ { given == new }
      :ended(_, declared) => judging.save_as_concluded returned _
        or any judging.save_as_posted(_, _, posted, _) returned _ { posted == declared }
    }
  }

  reach = reviewer.viewer.reach()
  current = policies.current(edit tx, reach.policies())
  rows = access.dependencies_of_package(reviewer, scope.package)

  // Most come to be judged by the same expression, so one statement saves them.
  alike = in_force.narrow(rows, scope)
  match change {
    :recorded(new, _) => judging.save_as_concluded(edit tx, alike, new, current)
    :ended(id, declared) => {
      uncovered = alike.where("conclusion_id = {id}")
      if in_force.deciding(scope) is some(next_id) {
        next = row.required(tx.find<Concluded>(reach.conclusions(), next_id))
        judging.save_as_concluded(edit tx, uncovered, next, current)
      } else {
        judging.save_as_posted(edit tx, uncovered, declared, current)
      }
    }
  }

  // The others differ, so they're judged as in a post. Each goes back to a spelling of its own, or
  // gets a conclusion for its version that an earlier build missed.
  ended = change.ended_ids()
  if ended.is_empty() { return }

  var last_id = 0
  loop {
    var batch = tx.all<Dependency>("""
      select {dependencies.columns} from {rows}
      where conclusion_id = any({ended}) and id > {last_id} order by id limit 1000
      """)
    last_id = batch.last()?.id else return
    coverage.apply(edit tx, reach, in_force, edit batch)
    judging.assess_and_save(edit tx, rows, batch, current)
  }
}

type Paging = owned.Wanted<100>

fn list_history(
  viewer: Viewer,
  edit tx: Tx,
  request: http.Request,
  paging: Paging,
) -> Page<Conclusion> {
  parameters.refuse_others(request, read_by<Paging>)
  tx.page<Conclusion>(viewer.reach().conclusions(), "id desc", paging.page())
}
