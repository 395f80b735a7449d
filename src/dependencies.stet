// A pipeline posts its project's dependencies, and each is stored with its assessment.
import codec
import json { Json }
import sha256
import sql { Row }
import server/api_keys_sql
import server/db { Tx }
import server/http { SignedIn }
import server/row
import server/verbs { Verbs }
import ./access { Dependencies, Pipeline, Reviewer }
import ./assessment { Assessment }
import ./conclusions { Concluded }
import ./database
import ./findings
import ./policies
import ./policy { Policy }
import ./spelling { gist, gist_of_expression }
import ./turns

pub fn add_routes(edit router: http.Router<Text>) {
  // The time limit also bounds how long a list of hard expressions keeps its organization locked.
  options = http.Options { ..access.for_pipelines, max_body: 8 << 20, time_limit: 30s, cpu: 2s }
  router.with(options, group => group.write("POST /pipeline/dependencies", post))
}

// Postgres can't store a NUL.
pub type Storable = Text where not it.contains("\u{0}"), "can't have a NUL"

pub type PackageName = Storable
  where not it.is_blank() and it.size <= 1_024, "must be 1 to 1024 bytes"

pub type PackageVersion = Storable where it.size <= 256, "must be at most 256 bytes"
pub type ExpressionText = Text where it.size <= 8_192, "must be at most 8192 bytes"

type PostedExpression = Text where replace_nuls(it).size <= 8_192, "must be at most 8192 bytes"

fn replace_nuls(text: Str) -> Text { text.replace("\u{0}", "\u{fffd}") }

// A package that declares no license is still recorded, as an invalid finding.
data Posted is Json { package: PackageName, version: PackageVersion, expression: PostedExpression? }

type PostedList = List<Posted> where it.size <= 50_000, "must have at most 50000 items"
data NewList is Json { dependencies: PostedList }

// A row's package, version and expression never change. If one does, that's another row, with
// another id and fingerprint, so that nothing which was said of the old one carries over.
pub data Dependency {
  id: Int,
  project_id: Int,
  fingerprint: Text,
  package: Text,
  version: Text,
  expression: Text,

  // The conclusion that covers it. These are only ever saved together with the assessment.
  conclusion_id: Int? = none,
  concluded: Text? = none,
}

pub Dependency is Row

pub const columns: Sql =
  "id, project_id, fingerprint, package, version, expression, conclusion_id, concluded"

// Whether they differ in nothing but their conclusion.
pub spec fn is_same(a: Dependency, b: Dependency) -> Bool {
  a == Dependency { ..b, conclusion_id: a.conclusion_id, concluded: a.concluded }
}

// It's short enough for an index. Only a conclusion can be without a version.
pub fn fingerprint_of(package: Str, version: Str?, expression: Str) -> Text {
  codec.hex(sha256.sha256(json.encode([some(package), version, some(expression)])))
}

// Its id and its conclusion are left for the caller to set.
fn Posted.in_project(self, project_id: Int) -> Dependency {
  expression = replace_nuls(@expression else "")
  fingerprint = fingerprint_of(@package, @version, expression)
  Dependency { id: 0, project_id, fingerprint, package: @package, version: @version, expression }
}

data Stored is Row { id: Int, fingerprint: Text, policy_version: Int, conclusion_id: Int? }

data Summary is Json, Row {
  policy_version: Int,
  allowed: Int,
  unsatisfiable: Int,
  invalid: Int,
  noncompliant: Int,
}

fn post(caller: SignedIn<Text>, new: NewList) -> Summary {
  turns.for_pipeline(caller, :post, () => {
    pipeline = access.pipeline_of(caller)

    // The library would lock the key as the transaction begins, which is too soon.
    db.skip_caller_check(() => db.transaction(tx => replace_list(caller, pipeline, edit tx, new)))
  })
}

// Most builds change few dependencies, so one is only assessed if it's new or stale, or has the
// wrong conclusion.
fn replace_list(caller: SignedIn<Text>, pipeline: Pipeline, edit tx: Tx, new: NewList) -> Summary {
  // The policy is read once the organization is locked, so it can't be edited before the commit.
  claim before policies.current { db.Tx.lock returned _ }
  claim before assess_and_save(_, _, _, used) { last policies.current returned used }

  // So are the conclusions.
  claim before conclusions.in_force { db.Tx.lock returned _ }
  claim before assess_and_save { conclusions.apply returned _ }
  claim before assess_and_save(_, _, saved, _) {
    last conclusions.in_force returned found
      and every each in saved { each.conclusion_id == found.covering(each) }
  }

  // A revocation locks the organization and then the key, so the other order would deadlock.
  claim before api_keys_sql.lock_device { db.Tx.lock returned _ }
  claim if succeeds { api_keys_sql.lock_device returned _ }

  pipeline.lock(caller, edit tx)
  rows = access.own_dependencies(pipeline)
  current = policies.current(edit tx, pipeline.reach().policies())

  var unsaved = Map<Text, Dependency>()
  for posted in new.dependencies {
    dependency = posted.in_project(pipeline.project_id)
    unsaved[dependency.fingerprint] = dependency
  }

  packages = new.dependencies.map(each => Text(each.package))
  in_force = conclusions.in_force(edit tx, pipeline.reach(), packages)
  var dropped = List<Int>(), up_to_date = Set<Text>()
  for stored in tx.all<Stored>(
    "select id, fingerprint, policy_version, conclusion_id from {rows}"
  ) {
    posted = unsaved.get(stored.fingerprint) else {
      dropped.push(stored.id)
      continue
    }

    if stored.policy_version == current.version
        and stored.conclusion_id == in_force.covering(posted) {
      _ = up_to_date.add(stored.fingerprint)
    }
  }

  unsaved.retain((fingerprint, _) => not up_to_date.has(fingerprint))
  tx.execute("delete from {rows} where id = any({dropped})")

  // A row that's already stored keeps the id that it has.
  var to_save = unsaved.values()
  first_id = pipeline.new_ids(edit tx, to_save.size)
  for index, edit dependency in to_save { dependency.id = first_id + index }
  conclusions.apply(edit tx, pipeline.reach(), in_force, edit to_save)
  assess_and_save(edit tx, rows, to_save, current)
  now = database.now(edit tx)
  tx.must_change("update {access.own_project(pipeline)} set posted_at = {now}")
  row.required(tx.one<Summary>("""
    select {current.version} as policy_version,
      count(*) filter (where status = 'allowed') as allowed,
      count(*) filter (where status = 'unsatisfiable') as unsatisfiable,
      count(*) filter (where status = 'invalid') as invalid,
      count(*) filter (where not is_compliant) as noncompliant
    from {findings.outcomes(pipeline.reach())}
    """))
}

// The work grows with an expression's length, and other requests get a turn while a batch is saved.
const max_batch_bytes = 4_096

data Assessed is Row { dependency: Dependency, policy_version: Int, assessment: Assessment }

// Adds the dependencies, or brings their rows up to date. The organization has to be locked, or its
// policy could be edited, and its re-check finish, before these rows commit.
pub fn assess_and_save(
  edit tx: Tx,
  rows: sql.Writable<Dependencies>,
  dependencies: [Dependency],
  current: policies.Version,
) {
  // Each saved row has the assessment of its own concluded expression, or else of its posted one,
  // under the version that it names.
  claim before save_batch(_, _, saved) {
    every each in saved { is_under(each, current) }
  }

  // None is left out.
  claim if succeeds {
    every dependency in dependencies {
      any save_batch(_, _, saved) returned _ {
        any each in saved { each.dependency == dependency }
      }
    }
  }

  policy = Policy(current.licenses, current.pairs.value, current.avoid)
  var batch = List<Assessed>(), batch_bytes = 0
  for index, dependency in dependencies {
    invariant every each in batch { is_under(each, current) }
    invariant index < dependencies.size or batch.is_empty()
    invariant every done in dependencies[..index] {
      (any each in batch { each.dependency == done }) or any save_batch(_, _, saved) returned _ {
        any each in saved { each.dependency == done }
      }
    }

    found = assessment.assess(dependency.concluded else dependency.expression, policy)
    batch.push(Assessed { dependency, policy_version: current.version, assessment: found })
    batch_bytes += dependency.expression.size + (dependency.concluded?.size else 0)
    if batch_bytes < max_batch_bytes and index + 1 < dependencies.size { continue }

    save_batch(edit tx, rows, batch)
    batch.clear()
    batch_bytes = 0
  }
}

spec fn is_under(saved: Assessed, version: policies.Version) -> Bool {
  policy = Policy(version.licenses, version.pairs.value, version.avoid)
  saved.policy_version == version.version and match saved.dependency.concluded {
    some(concluded) => saved.assessment == assessment.assess(concluded, policy)
    none => saved.assessment == assessment.assess(saved.dependency.expression, policy)
  }
}

fn save_batch(edit tx: Tx, rows: sql.Writable<Dependencies>, batch: [Assessed]) {
  _ = tx.insert_all(rows, batch, on_conflict: """
    (org, project_id, fingerprint) do update set
      conclusion_id = excluded.conclusion_id, concluded = excluded.concluded,
      policy_version = excluded.policy_version, status = excluded.status,
      licenses = excluded.licenses, chosen = excluded.chosen, is_smallest = excluded.is_smallest,
      alternatives = excluded.alternatives, problem = excluded.problem
    """)
}

// Gives a conclusion to each of `rows` whose expression matches `declared`, or none to each that
// was posted as just that, and judges it again. They're all judged by one expression, so it's
// assessed once, however many they are. A reviewer's change has already locked the organization.
pub fn conclude(
  reviewer: Reviewer,
  edit tx: Tx,
  rows: sql.Writable<Dependencies>,
  declared: Str,
  conclusion: Concluded?,
) {
  // The rows get the assessment of the expression that they'll show, under the version they name.
  claim before save_alike(_, _, posted, given, version, saved) {
    last policies.current returned used and version == used.version and match given {
      some(it) => saved
        == assessment.assess(it.concluded, Policy(used.licenses, used.pairs.value, used.avoid))
      none =>
        saved == assessment.assess(posted, Policy(used.licenses, used.pairs.value, used.avoid))
    }
  }

  claim if succeeds {
    any save_alike(_, _, posted, given, _, _) returned _ {
      posted == declared and given == conclusion
    }
  }

  current = policies.current(edit tx, access.policies(reviewer.viewer))
  policy = Policy(current.licenses, current.pairs.value, current.avoid)
  found = assessment.assess(conclusion?.concluded else declared, policy)
  save_alike(edit tx, rows, declared, conclusion, current.version, found)
}

fn save_alike(
  edit tx: Tx,
  rows: sql.Writable<Dependencies>,
  declared: Str,
  conclusion: Concluded?,
  policy_version: Int,
  found: Assessment,
) {
  tx.execute("""
    update {rows} set
      conclusion_id = {conclusion?.id}, concluded = {conclusion?.concluded},
      policy_version = {policy_version}, status = {found.status},
      licenses = {found.licenses}::text[], chosen = {found.chosen}, is_smallest = {found.is_smallest},
      alternatives = {found.alternatives}, problem = {found.problem}
    where {gist_of_expression} = {gist(declared)}
      and ({conclusion is not none} or expression = {declared})
    """)
}

// Judges one by one the dependencies that `conclude` has left with an ended conclusion. They go
// back to a spelling of their own, or an earlier build missed the conclusion for their version.
pub fn judge_left_over(reviewer: Reviewer, edit tx: Tx, package: Str, ended: [Int]) {
  claim before assess_and_save(_, _, _, used) { last policies.current returned used }

  if ended.is_empty() { return }

  rows = access.dependencies_to_conclude(reviewer, package)
  reach = reviewer.viewer.reach()
  current = policies.current(edit tx, reach.policies())
  in_force = conclusions.in_force(edit tx, reach, [package])
  var last_id = 0
  loop {
    var batch = tx.all<Dependency>("""
      select {columns} from {rows}
      where conclusion_id = any({ended}) and id > {last_id} order by id limit 1000
      """)
    last_id = batch.last()?.id else return
    conclusions.apply(edit tx, reach, in_force, edit batch)
    assess_and_save(edit tx, rows, batch, current)
  }
}
