// A finding is a stored dependency, as staff and pipelines read it.
import error
import json { AsText, Json }
import sql { Row }
import server/db { Page, Tx }
import server/http { SignedIn }
import server/owned
import server/verbs { Verbs }
import ./access { Reach, Viewer }
import ./assessment { Alternative, Status }
import ./expression { Term }
import ./overrides { Decision }
import ./parameters { read_by }
import ./selection { Saved, Selection }
import ./turns

pub fn add_routes(edit router: http.Router<Text>) {
  router.query("GET /findings", list_findings)
  router.query("GET /findings/:id", show_finding)
  router.with(access.for_pipelines, group => group.read("GET /pipeline/findings", list_own))
}

pub data Finding {
  id: Int,
  project: Text,
  package: Text,
  version: Text,
  expression: Text,
  status: Status,
  chosen: AsText<List<Term>>?,
  is_smallest: Bool?,
  alternatives: AsText<List<Alternative>>?,
  problem: Text?,
  policy_version: Int,
  is_stale: Bool,  // The policy has been edited since, and the re-check hasn't come to it yet.
  override: Decision?,
  override_reason: Text?,
  overridden_by: Text?,
  overridden_at: Moment?,
  is_compliant: Bool,  // The override decides if there is one, and otherwise the status does.
  concluded: Text?,    // If there is one, the finding is judged by this and not by `expression`.
  conclusion_reason: Text?,
  concluded_by: Text?,
  concluded_at: Moment?,
}

pub Finding is Json
pub Finding is Row

// A finding, with the columns that only narrow it.
pub data Searchable { finding: Finding, project_id: Int, licenses: List<Text> }
pub Searchable is Row

// Postgres plans for one row if its statistics haven't seen an organization or a project, and a
// join then takes the product of its tables' sizes. So the projects and the current overrides are
// each read once, into a JSON object, and only a lookup by id is left for the text of each override
// and conclusion.
pub fn findings(reach: Reach) -> sql.Rows<Searchable> {
  """
    select d.id, p.name as project, d.package, d.version, d.expression, d.status, d.chosen,
      d.is_smallest, d.alternatives, d.problem, d.policy_version, d.project_id, d.licenses,
      d.policy_version < (select coalesce(max(version), 0) from {reach.policies()}) as is_stale,
      o.decision as override, why.reason as override_reason, why.reviewer as overridden_by,
      why.recorded_at as overridden_at, {is_compliant} as is_compliant,
      d.concluded, c.reason as conclusion_reason, c.reviewer as concluded_by,
      c.recorded_at as concluded_at
    from {reach.dependencies()} d
    cross join jsonb_to_record((select entries from {projects_by_id(reach)}) -> d.project_id::text)
      as p(name text)
    cross join {current_overrides(reach)} overrides
    {join_applying_override}
    left join lateral (
      select * from {reach.overrides()} why where o.id is not null and why.id = o.id offset 0
    ) why on true
    left join lateral (
      select * from {reach.conclusions()} c
      where d.conclusion_id is not null and c.id = d.conclusion_id offset 0
    ) c on true
    """
}

data Lookup is Row { entries: Text? }

fn projects_by_id(reach: Reach) -> sql.Rows<Lookup> {
  """
    select jsonb_object_agg(id, jsonb_build_object('name', name)) as entries
    from {reach.projects()}
    """
}

// Each is the same for a dependency and an override of that kind that covers it, as `d`.
const acceptance_key: Sql = "(d.fingerprint || d.project_id::text)"
const rejection_key: Sql = "array[d.project_id::text, d.package, d.version]::text"

// Thousands of long concluded expressions wouldn't fit in one object.
const concluded_hash: Sql = "encode(sha256(convert_to(d.concluded, 'UTF8')), 'hex')"

data CurrentOverrides is Row { rejections: Text?, acceptances: Text? }

fn current_overrides(reach: Reach) -> sql.Rows<CurrentOverrides> {
  """
    select (select entries from {rejections(reach)}) as rejections,
      (select entries from {acceptances(reach)}) as acceptances
    """
}

// Gives the dependency `d` whichever of `overrides` applies to it, as `o`. A rejection is looked
// for first, since it beats any acceptance. It always applies, and an acceptance does while the
// dependency is as its reviewer saw it.
const join_applying_override: Sql = """
  left join jsonb_to_record(
    coalesce(overrides.rejections -> {rejection_key}, overrides.acceptances -> {acceptance_key})
  ) as o(id bigint, decision text, seen text)
  on (o.decision = 'rejected' or o.decision = 'accepted' and o.seen is not distinct from {concluded_hash})
  """

// An earlier build may have left several with one key, and the object keeps the last.
fn rejections(reach: Reach) -> sql.Rows<Lookup> {
  """
    select jsonb_object_agg(
      {rejection_key}, jsonb_build_object('id', id, 'decision', decision) order by id
    ) as entries
    from {reach.overrides()} d where ended_at is null and decision = 'rejected'
    """
}

fn acceptances(reach: Reach) -> sql.Rows<Lookup> {
  """
    select jsonb_object_agg(
      {acceptance_key}, jsonb_build_object('id', id, 'decision', decision, 'seen', {concluded_hash})
    ) as entries
    from {reach.overrides()} d where ended_at is null and decision = 'accepted'
    """
}

const is_compliant: Sql = "coalesce(o.decision = 'accepted', d.status = 'allowed')"

pub data Outcome { status: Status, is_compliant: Bool }
pub Outcome is Row

// As much of `findings` as a post's totals need, which takes half the time. `findings` isn't built
// on this, since a filter on a project's name would then be tested after every override's lookup.
pub fn outcomes(reach: Reach) -> sql.Rows<Outcome> {
  """
    select d.status, {is_compliant} as is_compliant
    from {reach.dependencies()} d
    cross join {current_overrides(reach)} overrides
    {join_applying_override}
    """
}

type Paging = owned.Wanted<100>

fn list_findings(
  viewer: Viewer,
  edit tx: Tx,
  request: http.Request,
  wanted: Selection,
  saved: Saved,
  paging: Paging,
) -> Page<Finding> {
  parameters.refuse_others(request, read_by<Selection> + read_by<Saved> + read_by<Paging>)
  rows = wanted.for_staff(saved, viewer, edit tx)
  tx.page<Finding>(rows, "id", paging.page())
}

fn show_finding(viewer: Viewer, edit tx: Tx, id: Int) -> Finding {
  error.found(tx.find<Finding>(findings(viewer.reach()), id))
}

fn list_own(
  caller: SignedIn<Text>,
  request: http.Request,
  wanted: Selection,
  paging: Paging,
) -> Page<Finding> {
  parameters.refuse_others(request, read_by<Selection> + read_by<Paging>)
  turns.for_pipeline(caller, :read, () => {
    pipeline = access.pipeline_of(caller)
    db.page<Finding>(wanted.for_pipeline(pipeline), "id", paging.page())
  })
}
