// Narrows findings by project, license, status, or a condition in the language of `filters`.
import filters { Filter }
import sql
import server/db { Tx }
import server/http
import ./access { Pipeline, Reach, Viewer }
import ./assessment { Status }
import ./filter_checks
import ./filter_fields { meaning }
import ./filter_sql
import ./findings { Finding }
import ./parser
import ./saved_filters

pub type Condition = Text where it.size <= 4_096, "must be at most 4096 bytes"

type License = Text
  where parser.is_identifier(it), "must be one identifier, with no exception, and with %2B for a +"

// A finding has to meet all that are given.
pub data Selection { project: Text?, license: License?, status: Status?, filter: Condition? }
pub Selection is http.Query

// Staff can also name one of their saved filters.
pub data Saved { filter_id: Int? }
pub Saved is http.Query

pub fn Selection.for_staff(self, saved: Saved, viewer: Viewer, edit tx: Tx) -> sql.Rows<Finding> {
  var parts = @conditions()
  if saved.filter_id is some(id) { parts.push(saved_filters.load(viewer, edit tx, id)) }
  matching(viewer.reach(), :all_of(parts))
}

pub fn Selection.for_pipeline(self, pipeline: Pipeline) -> sql.Rows<Finding> {
  matching(pipeline.reach(), :all_of(@conditions()))
}

fn Selection.conditions(self) -> List<Filter> {
  var parts = List<Filter>()
  if @project is some(name) { parts.push(filters.compare("project", :equal, :text(name))) }
  if @status is some(status) {
    parts.push(filters.compare("status", :equal, :text(status.name)))
  }

  if @license is some(id) {
    parts.push(filters.parse("license.id = $id", [("id", :text(id))]))
  }

  if @filter is some(condition) { parts.push(filter_checks.parse(condition)) }
  parts
}

// Fails with 400 if `filter_checks.validate` refuses the filter.
pub fn matching(reach: Reach, filter: Filter) -> sql.Rows<Finding> {
  var rows = findings.findings(reach)
  if only_project(filter) is some(name) {
    // This changes no answer, but lets Postgres skip the other projects' dependencies.
    rows = rows.where("project_id = (select id from {reach.projects()} where name = {name})")
  }

  filter_sql.passing(rows, filter_checks.validate(reach, filter))
}

// Returns a name that the filter plainly requires a finding's project to have.
fn only_project(filter: Filter) -> Text? {
  match filter {
    :all_of(parts) => parts.filter_map(only_project).first()
    :compare(left, :equal, :value(:text(name))) if meaning(left, 0) is some(:field(:project)) =>
      name
    else => none
  }
}
