// Takes drawn steps on the server and in a model, and compares the findings and the history of
// overrides after each. `assess` is proved, so the model uses it for what a finding should say.
import keys { FakeKeys }
import server/scenarios { TestClient, becomes_true, kill, start, wait }
import ./assessment
import ./main { allow, column, found, new_pipeline, override, with_server }
import ./policy { Identifier, Policy }

with scenarios
with Keys, KeyChecks = FakeKeys.with_keys([("DATABASE_URL", "".bytes)])

type Project = web | api

// Each differs from the first in one way.
table Package | package: Str | version: Str | expression: Str {
  plain       | "a"          | "1"          | "A OR B"
  renamed     | "b"          | "1"          | "A OR B"
  upgraded    | "a"          | "2"          | "A OR B"
  relicensed  | "a"          | "1"          | "A AND B"
  unreadable  | "a"          | "1"          | "A OR"
}

table Allowed | licenses: List<Identifier> {
  neither     | []
  first       | ["A"]
  second      | ["B"]
  both        | ["A", "B"]
}

data Subject { project: Project, package: Package }

type Step =
  | post(Project, List<Package>)
  | edit_policy(Allowed)
  | decide(Subject, Decision)
  | withdraw(Subject)
  | crash
  | rest

type Steps = List<Step> where it.size <= 16

data Decided { subject: Subject, decision: Decision, reason: Text, is_ended: Bool = false }

type Model {
  ann: TestClient,
  pipelines: List<TestClient>,
  policies: List<Allowed> = [:neither],
  stored: List<Subject> = [],
  ids: Map<Subject, Text> = Map(),  // The last that each has had, even if it's gone.
  history: List<Decided> = [],
}

data Entry is Json { package: Text, version: Text, expression: Text }

fn Model.post(edit self, project: Project, packages: [Package]) {
  list = packages.map(each => Entry {
    package: each.package,
    version: each.version,
    expression: each.expression,
  })

  body = json.object().put("dependencies", list).finish()
  summary = @pipelines[Int(project)].post("/pipeline/dependencies", body)

  @stored.retain(subject => subject.project != project or packages.has(subject.package))
  first_new = @stored.size
  for package in packages { @stored.push_unique(Subject { project, package }) }
  for at, id in column(@ann.get("/findings"), "id") {
    if at < first_new { continue }
    expect not @ids.values().has(id)
    @ids[@stored[at]] = id
  }

  latest = @policies.size - 1
  expect summary.int_at("policy_version") == latest
  expect summary.int_at("noncompliant")
    == @stored.count(subject => subject.project == project and not @is_compliant(subject, latest))
}

fn Model.current_override(self, subject: Subject) -> Decided? {
  copy try @history.first_where(each => each.subject == subject and not each.is_ended)
}

fn Model.end_override(edit self, subject: Subject) {
  for edit each in @history {
    if each.subject == subject { each.is_ended = true }
  }
}

fn Model.assessed(self, subject: Subject, version: Int) -> assessment.Assessment {
  assessment.assess(subject.package.expression, Policy(@policies[version].licenses, []))
}

fn Model.is_compliant(self, subject: Subject, version: Int) -> Bool {
  decided = @current_override(subject) else return @assessed(subject, version).status == :allowed
  decided.decision == :accepted
}

fn Model.take_step(edit self, step: Step) {
  match step {
    :post(project, packages) => @post(project, packages)
    :edit_policy(allowed) => {
      expect allow(@ann, allowed.licenses.map(license => Text(license))).status() == 200
      @policies.push(allowed)
    }
    :decide(subject, decision) => {
      reason = "reason {@history.size}"
      status = override(@ann, @ids[subject], decision.name, reason).status()
      expect status == if @stored.has(subject) { 201 } else { 404 }
      if status != 201 { return }
      @end_override(subject)
      @history.push(Decided { subject, decision, reason })
    }
    :withdraw(subject) => {
      status = @ann.delete("/findings/{@ids[subject]}/override").status()
      expect status
        == if @stored.has(subject) and @current_override(subject) is not none { 204 } else { 404 }
      if status == 204 { @end_override(subject) }
    }
    :crash => {
      kill()
      start([])
    }
    :rest => wait(2s)
  }
}

fn Model.compare(self) {
  page = json.decode<Page<Finding>>(@ann.get("/findings").body)
  expect page.items.map(finding => "{finding.id}") == @stored.map(subject => copy @ids[subject])
  for at, finding in page.items {
    (subject, version) = (@stored[at], finding.policy_version)
    (assessed, decided) = (@assessed(subject, version), @current_override(subject))
    expect finding == Finding {
      id: finding.id,
      project: subject.project.name,
      package: subject.package.package,
      version: subject.package.version,
      expression: subject.package.expression,
      status: assessed.status,
      chosen: assessed.chosen,
      is_smallest: assessed.is_smallest,
      alternatives: assessed.alternatives,
      problem: assessed.problem,
      policy_version: version,
      is_stale: version != @policies.size - 1,
      override: decided?.decision,
      override_reason: decided?.reason,
      overridden_by: decided.map(_ => Text("ann")),
      overridden_at: finding.overridden_at,
      is_compliant: @is_compliant(subject, version),
      concluded: none,
      conclusion_reason: none,
      concluded_by: none,
      concluded_at: none,
    }
  }

  history = @ann.get("/overrides")
  expect history.int_at("items.size") == @history.size
  for at, decided in @history.reversed() {
    package = decided.subject.package
    shown = ["package", "version", "expression", "decision", "reason", "reviewer"].map(
      name => history.text_at("items.{at}.{name}")
    )
    expect shown.join("|")
      == "{package.package}|{package.version}|{package.expression}|{decided.decision.name}|{decided.reason}|ann"
    expect history.json_at("items.{at}").contains("ended_by") == decided.is_ended
  }
}

test "findings and overrides agree with a model, through posts, edits and crashes" (steps: Steps) {
  set_time_limit(5m)
  with_server(() => {
    ann = found("acme")
    var model = Model {
      ann,
      pipelines: Project.all.map(project => new_pipeline(ann, project.name)),
    }

    for project in Project.all { model.post(project, Package.all) }
    for step in steps {
      model.take_step(step)
      model.compare()
    }

    // Every re-check finishes, even one whose server was killed.
    expect becomes_true(2m, () => not column(ann.get("/findings"), "is_stale").has("true"))
    model.compare()
  })
}
