// A finding is a stored dependency, as staff and pipelines read it.
import error
import json { AsText, Json }
import sql { Row }
import server/db { Page, Tx }
import server/http { SignedIn }
import server/owned
import server/verbs { Verbs }
import ./access { Reach, Viewer }
import ./assessment { Alternative, Status }
import ./expression { Term }
import ./overrides { Decision }
import ./selection { Selection }

pub fn add_routes(edit router: http.Router<Text>) {
  router.query("GET /findings", list_findings)
  router.query("GET /findings/:id", show_finding)
  router.with(access.for_pipelines, group => group.read("GET /pipeline/findings", list_own))
}

pub data Finding {
  id: Int,
  project: Text,
  package: Text,
  version: Text,
  expression: Text,
  status: Status,
  chosen: AsText<List<Term>>?,
  is_smallest: Bool?,
  alternatives: AsText<List<Alternative>>?,
  problem: Text?,
  policy_version: Int,
  is_stale: Bool,  // The policy has been edited since, and the re-check hasn't come to it yet.
  override: Decision?,
  override_reason: Text?,
  overridden_by: Text?,
  overridden_at: Moment?,
  is_compliant: Bool,  // The override decides if there is one, and otherwise the status does.
}

pub Finding is Json
pub Finding is Row

// A finding, with the columns that only narrow it.
pub data Searchable { finding: Finding, licenses: List<Text> }
pub Searchable is Row

pub fn findings(reach: Reach) -> sql.Rows<Searchable> {
  """
    select d.id, p.name as project, d.package, d.version, d.expression, d.status, d.chosen,
      d.is_smallest, d.alternatives, d.problem, d.policy_version, d.licenses,
      d.policy_version < (select coalesce(max(version), 0) from {reach.policies()}) as is_stale,
      o.decision as override, o.reason as override_reason, o.reviewer as overridden_by,
      o.recorded_at as overridden_at,
      coalesce(o.decision = 'accepted', d.status = 'allowed') as is_compliant
    from {reach.dependencies()} d
    join {reach.projects()} p on p.id = d.project_id
    left join {reach.overrides()} o
      on o.project_id = d.project_id and o.fingerprint = d.fingerprint and o.ended_at is null
    """
}

type Paging = owned.Wanted<100>

fn list_findings(viewer: Viewer, edit tx: Tx, wanted: Selection, paging: Paging) -> Page<Finding> {
  rows = wanted.for_staff(viewer, edit tx)
  tx.page<Finding>(rows, "id", paging.page())
}

fn show_finding(viewer: Viewer, edit tx: Tx, id: Int) -> Finding {
  error.found(tx.find<Finding>(findings(viewer.reach()), id))
}

fn list_own(caller: SignedIn<Text>, wanted: Selection, paging: Paging) -> Page<Finding> {
  pipeline = access.pipeline_to_read(caller)
  db.page<Finding>(wanted.for_pipeline(pipeline), "id", paging.page())
}
