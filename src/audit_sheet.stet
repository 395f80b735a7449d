// The findings as a spreadsheet, for counsel.
import csv
import server/db
import server/http
import server/sheets
import server/verbs { Verbs }
import ./access { Viewer }
import ./expression { Term }
import ./findings { Finding }
import ./parameters { read_by }
import ./selection { Saved, Selection }

pub fn add_routes(edit router: http.Router<Text>) {
  options = http.Options { time_limit: 2m, memory: 1 << 30, cpu: 2s }
  router.with(options, group => group.read("GET /audit-sheet", download))
}

table Column     | heading: Str          | format: csv.ColumnFormat {
  project        | "Project"             | :words
  package        | "Package"             | :words
  version        | "Version"             | :words
  expression     | "License expression"  | :words
  compliant      | "Compliant"           | :general
  status         | "Status under policy" | :general
  chosen         | "Chosen licenses"     | :words
  explanation    | "Explanation"         | :words
  override       | "Override"            | :general
  reason         | "Override reason"     | :words
  reviewer       | "Overridden by"       | :words
  overridden_at  | "Overridden at"       | :general
  policy_version | "Policy version"      | :general
  stale          | "Awaiting re-check"   | :general
  concluded      | "Concluded license"   | :words
  why_concluded  | "Conclusion reason"   | :words
  concluded_by   | "Concluded by"        | :words
  concluded_at   | "Concluded at"        | :general
}

// It's read by one statement, so it never has half of a pipeline's list, and it's finished before
// it's sent, so a slow client holds no connection.
fn download(
  viewer: Viewer,
  request: http.Request,
  wanted: Selection,
  saved: Saved,
) -> http.Response {
  parameters.refuse_others(request, read_by<Selection> + read_by<Saved>)
  rows = db.snapshot(tx => wanted.for_staff(saved, viewer, edit tx))
  var sheet = csv.Writer.for_people(',', Column.all.map(column => column.format))
  sheet.write_row(Column.all.map(column => copy column.heading))

  // `id + 0 = id` makes Postgres expect few rows. Otherwise it charges an override's lookup to
  // every one, and spends a second compiling the statement.
  db.each_batch(
    "select * from {rows} where id + 0 = id order by project, package, version, id",
    (batch: List<Finding>) => {
      for finding in batch {
        sheet.write_row(Column.all.map(column => cell(finding, column)))
      }
    },
  )

  sheets.download("license-audit-{viewer.organization}.csv", sheet)
}

fn cell(finding: Finding, column: Column) -> Text {
  match column {
    :project => finding.project
    :package => finding.package
    :version => finding.version
    :expression => finding.expression
    :compliant => yes_or_no(finding.is_compliant)
    :status => finding.status.name
    :chosen => if finding.chosen is some(chosen) { listed(chosen.value) } else { "" }
    :explanation => explanation(finding)
    :override => if finding.override is some(decision) { decision.name } else { "" }
    :reason => finding.override_reason else ""
    :reviewer => finding.overridden_by else ""
    :overridden_at => if finding.overridden_at is some(at) { "{at}" } else { "" }
    :policy_version => "{finding.policy_version}"
    :stale => yes_or_no(finding.is_stale)
    :concluded => finding.concluded else ""
    :why_concluded => finding.conclusion_reason else ""
    :concluded_by => finding.concluded_by else ""
    :concluded_at => if finding.concluded_at is some(at) { "{at}" } else { "" }
  }
}

fn explanation(finding: Finding) -> Text {
  if finding.problem is some(problem) { return "The expression can't be read: {problem}" }
  if finding.is_smallest == some(false) {
    return "None of these can be dropped, but a smaller set may exist."
  }

  alternatives = finding.alternatives else return ""
  alternatives.value
    .map(each => "{each.alternative}: not allowed: {listed(each.ruled_out_by)}")
    .join("\n")
}

fn listed(terms: [Term]) -> Text { terms.map(term => term.text()).join(", ") }

fn yes_or_no(is_so: Bool) -> Str {
  if is_so { "yes" } else { "no" }
}
