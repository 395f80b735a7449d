// Narrows findings by project, license, status, or a condition in the language of `filters`.
import error
import filters { Filter }
import sql { Row }
import server/db { Tx }
import server/db_query
import server/http
import ./access { Pipeline, Reach, Viewer }
import ./assessment { Status }
import ./filter_sql
import ./findings { Finding }
import ./saved_filters

pub type Condition = Text where it.size <= 4_096, "must be at most 4096 bytes"

// A finding has to meet all that are given. `filter_id` names one of the caller's saved filters.
pub data Selection {
  project: Text?,
  license: Text?,
  status: Status?,
  filter: Condition?,
  filter_id: Int?,
}

pub Selection is http.Query

pub fn Selection.for_staff(self, viewer: Viewer, edit tx: Tx) -> sql.Rows<Finding> {
  var parts = @conditions()
  if @filter_id is some(id) { parts.push(saved_filters.load(viewer, edit tx, id)) }
  matching(viewer.reach(), :all_of(parts))
}

pub fn Selection.for_pipeline(self, pipeline: Pipeline) -> sql.Rows<Finding> {
  error.check(@filter_id is none, "A pipeline has no saved filters.")
  matching(pipeline.reach(), :all_of(@conditions()))
}

fn Selection.conditions(self) -> List<Filter> {
  var parts = List<Filter>()
  if @project is some(name) { parts.push(filters.compare("project", :equal, :text(name))) }
  if @status is some(status) {
    parts.push(filters.compare("status", :equal, :text(status.name)))
  }

  if @license is some(id) {
    parts.push(filters.parse("license.id = $id", [("id", :text(id))]))
  }

  if @filter is some(condition) { parts.push(filters.parse(condition)) }
  parts
}

// Fails with 400 if the filter names an unknown field, or compares values of different kinds.
pub fn matching(reach: Reach, filter: Filter) -> sql.Rows<Finding> {
  _ = db_query.build("findings", filter, [], name => table_for(reach, name))
  var rows = findings.findings(reach)
  if only_project(filter) is some(name) {
    // This changes no answer, but lets Postgres skip the other projects' dependencies.
    rows = rows.where("project_id = (select id from {reach.projects()} where name = {name})")
  }

  filter_sql.passing(rows, filter)
}

// Returns a name that the filter plainly requires a finding's project to have.
fn only_project(filter: Filter) -> Text? {
  match filter {
    :all_of(parts) => parts.filter_map(only_project).first()
    :compare(:field(field), :equal, :value(:text(name))) if field.text == "project" => name
    else => none
  }
}

data Mention is Row { finding_id: Int, id: Text }

// What a filter may name. These tables only check it, so give a new field to filter_sql too.
fn table_for(reach: Reach, name: Str) -> db_query.Table {
  from constants

  match name {
    "findings" => db_query.table(
      findings.findings(reach),
      fields: [
        db_query.column("id", :int),
        db_query.column("project", :text),
        db_query.column("package", :text),
        db_query.column("version", :text),
        db_query.column("expression", :text),
        db_query.column("status", :text),
        db_query.column("is_smallest", :bool),
        db_query.column("is_stale", :bool),
        db_query.column("override", :text),
        db_query.column("is_compliant", :bool),
      ],
      rule: filters.everything(),
      relations: [db_query.relation("license", "id", "mentions", "finding_id")],
    )
    "mentions" => db_query.table(
      mentions(reach),
      fields: [db_query.column("finding_id", :int), db_query.column("id", :text)],
      rule: filters.everything(),
      key: ["finding_id", "id"],
    )
    else => panic("each relation leads to one of these tables")
  }
}

fn mentions(reach: Reach) -> sql.Rows<Mention> {
  """
    select d.id as finding_id, license as id
    from {reach.dependencies()} d cross join unnest(d.licenses) license
    """
}
