// Takes drawn steps on the server and in a model, and compares the findings and the histories of
// overrides and conclusions after each. `assess` is proved, so the model uses it for what a finding
// should say.
import keys
import random
import server/scenarios { TestClient, becomes_true, kill, start, wait }
import ./assessment
import ./helpers {
  Entry, allow, column, conclude, database_keys, end_conclusion, found, new_pipeline, override,
  pick, post_list, with_server,
}
import ./policy { Identifier, Policy }

with scenarios
with Keys, keys.KeyChecks = database_keys()

type Project = web | api

// Each differs from the first in one way. Expressions match if they have the same `gist`.
table Package | package: Str | version: Str | expression: Str | gist: Str {
  plain       | "a"          | "1"          | "A OR B"        | "a or b"
  renamed     | "b"          | "1"          | "A OR B"        | "a or b"
  upgraded    | "a"          | "2"          | "A OR B"        | "a or b"
  relicensed  | "a"          | "1"          | "A AND B"       | "a and b"
  unreadable  | "a"          | "1"          | "A OR"          | "a or"
  respelled   | "a"          | "1"          | "(a or b) "     | "a or b"
  unclosed    | "a"          | "1"          | "(A OR B"       | "a or b"
}

table Allowed | licenses: List<Identifier> | avoid: List<Identifier> {
  neither     | []                         | []
  first       | ["A"]                      | []
  second      | ["B"]                      | []
  both        | ["A", "B"]                 | []
  rather_b    | ["A", "B"]                 | ["a"]
  unwilling_a | ["A"]                      | ["A", "B"]
}

// What a conclusion names.
table Scope       | package: Str | version: Str? | declared: Str | gist: Str {
  every_version   | "a"          | none          | "A OR B"      | "a or b"
  every_respelled | "a"          | none          | "(a OR b)"    | "a or b"
  one_version     | "a"          | "1"           | "A OR B"      | "a or b"
  one_respelled   | "a"          | "1"           | " A or B"     | "a or b"
  misdeclared     | "a"          | none          | "A OR"        | "a or"
}

table Real | expression: Str {
  just_a   | "A"
  just_b   | "B"
  either   | "A OR B"
}

data Subject { project: Project, package: Package }

// A version of a package in a project, whatever its expression.
fn Subject.release(self) -> Text { "{@project} {@package.package} {@package.version}" }

type Step =
  | post(Project, List<Package>)
  | edit_policy(Allowed)
  | decide(Subject, Decision)
  | decide_unseen(Subject, Real?)  // The reviewer may have seen another concluded expression.
  | withdraw(Subject)
  | conclude(Scope, Real)
  | end_conclusion(Scope)
  | crash
  | rest

type Steps = List<Step> where it.size <= 16

data Decided {
  subject: Subject,
  seen: Real?,
  decision: Decision,
  reason: Text,
  is_ended: Bool = false,
}

// Whether it's one of the subject's current overrides, even if it's set aside or beaten.
fn Decided.covers(self, subject: Subject) -> Bool {
  not @is_ended and match @decision {
    :accepted => @subject == subject
    :rejected => @subject.release() == subject.release()
  }
}

data Concluded { id: Int, scope: Scope, real: Real, reason: Text, is_ended: Bool = false }

type Model {
  ann: TestClient,
  pipelines: List<TestClient>,
  policies: List<Allowed> = [:neither],
  stored: List<Subject> = [],
  ids: Map<Subject, Text> = Map(),  // The last that each has had, even if it's gone.
  history: List<Decided> = [],
  banned: Set<Text> = Set(),  // The releases on which a reviewer's last word was a rejection.
  conclusions: List<Concluded> = [],
}

fn Model.post(edit self, project: Project, packages: [Package]) {
  list = packages.map(each => Entry(each.package, each.version, each.expression))
  summary = post_list(@pipelines[Int(project)], list)

  @stored.retain(subject => subject.project != project or packages.has(subject.package))
  first_new = @stored.size
  for package in packages { @stored.push_unique(Subject { project, package }) }
  for at, id in column(@ann.get("/findings"), "id") {
    if at < first_new { continue }
    expect not @ids.values().has(id)
    @ids[@stored[at]] = id
  }

  latest = @policies.size - 1
  expect summary.int_at("policy_version") == latest
  expect summary.int_at("noncompliant")
    == @stored.count(subject => subject.project == project and not @is_compliant(subject, latest))
}

fn Model.current_override(self, subject: Subject) -> Decided? {
  covering = @history.filter(each => each.covers(subject))
  copy try (covering.last_where(each => each.decision == :rejected) else covering.last())
}

fn Model.applying_override(self, subject: Subject) -> Decided? {
  decided = try @current_override(subject)
  is_set_aside = decided.decision == :accepted and decided.seen != @conclusion_of(subject)?.real
  if is_set_aside { none } else { decided }
}

fn Model.conclusion_of(self, subject: Subject) -> Concluded? {
  package = subject.package
  named = @conclusions.filter(each => {
    not each.is_ended and each.scope.package == package.package and each.scope.gist == package.gist
  })

  copy try (named.first_where(each => each.scope.version == some(package.version))
    else named.first_where(each => each.scope.version is none))
}

// Ends the scope's current conclusion, and records any new one. Whatever that changes isn't stale.
fn Model.replace_conclusion(edit self, scope: Scope, take new: Concluded?) {
  before = @stored.map(subject => @conclusion_of(subject))
  for edit each in @conclusions {
    if each.scope.version == scope.version and each.scope.gist == scope.gist {
      each.is_ended = true
    }
  }

  if new is some(recorded) { @conclusions.push(recorded) }
  for at, is_stale in column(@ann.get("/findings"), "is_stale") {
    expect is_stale == "false" or @conclusion_of(@stored[at]) == before[at]
  }
}

fn Model.decide(edit self, subject: Subject, decision: Decision, seen: Real?) {
  reason = "reason {@history.size}"
  status = override(@ann, @ids[subject], decision.name, reason, seen?.expression).status()
  is_current = seen == @conclusion_of(subject)?.real
  expect status == if not @stored.has(subject) { 404 } else if is_current { 201 } else { 409 }
  if status != 201 { return }
  @end_override(subject)
  @history.push(Decided { subject, seen, decision, reason })
  if decision == :rejected { @banned.add(subject.release()) }
}

fn Model.end_override(edit self, subject: Subject) {
  for edit each in @history {
    if each.covers(subject) { each.is_ended = true }
  }

  @banned.retain(release => release != subject.release())
}

fn Model.assessed(self, subject: Subject, version: Int) -> assessment.Assessment {
  expression = @conclusion_of(subject)?.real.expression else subject.package.expression
  allowed = @policies[version]
  assessment.assess(expression, Policy(allowed.licenses, [], allowed.avoid))
}

fn Model.is_compliant(self, subject: Subject, version: Int) -> Bool {
  decided = @applying_override(subject) else return @assessed(subject, version).status == :allowed
  decided.decision == :accepted
}

fn Model.take_step(edit self, step: Step) {
  match step {
    :post(project, packages) => @post(project, packages)
    :edit_policy(allowed) => {
      licenses = allowed.licenses.map(license => Text(license))
      avoid = allowed.avoid.map(license => Text(license))
      expect allow(@ann, licenses, avoid: avoid).status() == 200
      @policies.push(allowed)
    }
    :decide(subject, decision) => @decide(subject, decision, @conclusion_of(subject)?.real)
    :decide_unseen(subject, seen) => @decide(subject, :accepted, seen)
    :withdraw(subject) => {
      status = @ann.delete("/findings/{@ids[subject]}/override").status()
      expect status
        == if @stored.has(subject) and @current_override(subject) is not none { 204 } else { 404 }
      if status == 204 { @end_override(subject) }
    }
    :conclude(scope, real) => {
      reason = "conclusion {@conclusions.size}"
      reply = conclude(@ann, scope.package, scope.declared, real.expression, scope.version, reason)
      @replace_conclusion(scope, Concluded { id: reply.int_at("id"), scope, real, reason })
    }
    :end_conclusion(scope) => {
      last = @conclusions.last_where(each => each.scope == scope) else return
      expect @ann.delete("/conclusions/{last.id}").status() == if last.is_ended { 404 } else { 204 }
      if not last.is_ended { @replace_conclusion(scope, none) }
    }
    :crash => {
      kill()
      start([])
    }
    :rest => wait(2s)
  }
}

fn Model.compare(self) {
  page = json.decode<Page<Finding>>(@ann.get("/findings").body)
  expect page.items.map(finding => "{finding.id}") == @stored.map(subject => copy @ids[subject])
  for at, finding in page.items {
    (subject, version) = (@stored[at], finding.policy_version)
    (assessed, decided) = (@assessed(subject, version), @applying_override(subject))
    conclusion = @conclusion_of(subject)
    if @banned.has(subject.release()) { expect not finding.is_compliant }
    expect finding == Finding {
      id: finding.id,
      project: subject.project.name,
      package: subject.package.package,
      version: subject.package.version,
      expression: subject.package.expression,
      status: assessed.status,
      chosen: assessed.chosen,
      is_smallest: assessed.is_smallest,
      alternatives: assessed.alternatives,
      problem: assessed.problem,
      policy_version: version,
      is_stale: version != @policies.size - 1,
      override: decided?.decision,
      override_reason: decided?.reason,
      overridden_by: decided.map(_ => Text("ann")),
      overridden_at: finding.overridden_at,
      is_compliant: @is_compliant(subject, version),
      concluded: conclusion.map(each => Text(each.real.expression)),
      conclusion_reason: conclusion?.reason,
      concluded_by: conclusion.map(_ => Text("ann")),
      concluded_at: finding.concluded_at,
    }
  }

  history = @ann.get("/overrides")
  expect history.int_at("items.size") == @history.size
  for at, decided in @history.reversed() {
    package = decided.subject.package
    shown = ["package", "version", "expression", "decision", "reason", "reviewer"].map(
      name => history.text_at("items.{at}.{name}")
    )
    expect shown.join("|")
      == "{package.package}|{package.version}|{package.expression}|{decided.decision.name}|{decided.reason}|ann"
    expect history.json_at("items.{at}").contains("ended_by") == decided.is_ended
    expect json.parse(history.json_at("items.{at}")).at("concluded").as_text()
      == decided.seen.map(real => Text(real.expression))
  }

  conclusions = @ann.get("/conclusions")
  expect column(conclusions, "reason") == @conclusions.reversed().map(each => copy each.reason)
  for at, each in @conclusions.reversed() {
    expect conclusions.json_at("items.{at}").contains("ended_by") == each.is_ended
  }
}

fn play(steps: [Step]) {
  with_server(() => {
    ann = found("acme")
    var model = Model {
      ann,
      pipelines: Project.all.map(project => new_pipeline(ann, project.name)),
    }

    for project in Project.all { model.post(project, Package.all) }
    for step in steps {
      model.take_step(step)
      model.compare()
    }

    // Every re-check finishes, even one whose server was killed.
    expect becomes_true(2m, () => not column(ann.get("/findings"), "is_stale").has("true"))
    model.compare()
  })
}

test "findings, overrides and conclusions agree with a model, through posts, edits and crashes" (
  steps: Steps,
) {
  set_time_limit(5m)
  play(steps)
}

fn draw_step(edit rng: random.Rng) -> Step {
  project = pick(edit rng, Project.all)
  subject = Subject { project, package: pick(edit rng, Package.all) }
  (scope, real) = (pick(edit rng, Scope.all), pick(edit rng, Real.all))
  match rng.below(16) {
    0..=2 => :post(project, Package.all.filter(_ => rng.below(4) > 0))
    3 => :edit_policy(pick(edit rng, Allowed.all))
    4..=6 => :decide(subject, pick(edit rng, Decision.all))
    7 => :decide_unseen(subject, if rng.below(2) == 0 { none } else { real })
    8 => :withdraw(subject)
    9..=12 => :conclude(scope, real)
    13 | 14 => :end_conclusion(scope)
    else => pick<Step>(edit rng, [:crash, :rest])
  }
}

// A short run seldom has two conclusions and an override meet on one finding.
test "they agree with the model through a long run too" {
  set_time_limit(2m)
  var rng = random.new(1)
  play(List.filled_by(300, _ => draw_step(edit rng)))
}
