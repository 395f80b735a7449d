// Assesses dependencies, and saves the results. The caller has to lock the organization before it
// reads the policy, or that could be edited, and its re-check finish, before these rows commit.
import sql { Row }
import server/db { Tx }
import ./access { Dependencies }
import ./assessment { Assessment }
import ./coverage { Concluded }
import ./dependencies { Dependency }
import ./policies
import ./policy { Policy }

fn policy_of(version: policies.Version) -> Policy {
  Policy(version.licenses, version.pairs.value, version.avoid)
}

spec fn assessment_under(expression: Str, version: policies.Version) -> Assessment {
  assessment.assess(expression, Policy(version.licenses, version.pairs.value, version.avoid))
}

// ## One by one

// The work grows with an expression's length, and other requests get a turn while a batch is saved.
const max_batch_bytes = 4_096

data Assessed is Row { dependency: Dependency, policy_version: Int, assessment: Assessment }

// Adds the dependencies, or brings their rows up to date.
pub fn assess_and_save(
  edit tx: Tx,
  rows: sql.Writable<Dependencies>,
  dependencies: [Dependency],
  current: policies.Version,
) {
  // Each saved row has the assessment of its own concluded expression, or else of its posted one,
  // under the version that it names.
  claim before save_batch(_, _, saved) {
    every each in saved { is_under(each, current) }
  }

  // None is left out.
  claim if succeeds {
    every dependency in dependencies {
      any save_batch(_, _, saved) returned _ {
        any each in saved { each.dependency == dependency }
      }
    }
  }

  policy = policy_of(current)
  var batch = List<Assessed>(), batch_bytes = 0
  for index, dependency in dependencies {
    invariant every each in batch { is_under(each, current) }
    invariant index < dependencies.size or batch.is_empty()
    invariant every done in dependencies[..index] {
      (any each in batch { each.dependency == done }) or any save_batch(_, _, saved) returned _ {
        any each in saved { each.dependency == done }
      }
    }

    found = assessment.assess(dependency.concluded else dependency.expression, policy)
    batch.push(Assessed { dependency, policy_version: current.version, assessment: found })
    batch_bytes += dependency.expression.size + (dependency.concluded?.size else 0)
    if batch_bytes < max_batch_bytes and index + 1 < dependencies.size { continue }

    save_batch(edit tx, rows, batch)
    batch.clear()
    batch_bytes = 0
  }
}

spec fn is_under(saved: Assessed, version: policies.Version) -> Bool {
  saved.policy_version == version.version and match saved.dependency.concluded {
    some(concluded) => saved.assessment == assessment_under(concluded, version)
    none => saved.assessment == assessment_under(saved.dependency.expression, version)
  }
}

fn save_batch(edit tx: Tx, rows: sql.Writable<Dependencies>, batch: [Assessed]) {
  _ = tx.insert_all(rows, batch, on_conflict: """
    (org, project_id, fingerprint) do update set
      conclusion_id = excluded.conclusion_id, concluded = excluded.concluded,
      policy_version = excluded.policy_version, status = excluded.status,
      licenses = excluded.licenses, chosen = excluded.chosen, is_smallest = excluded.is_smallest,
      alternatives = excluded.alternatives, problem = excluded.problem
    """)
}

// ## All at once
// These rows are all judged by one expression, so it's assessed once, however many they are.

// Gives the conclusion to each of `rows`.
pub fn save_as_concluded(
  edit tx: Tx,
  rows: sql.Writable<Dependencies>,
  conclusion: Concluded,
  current: policies.Version,
) {
  claim if succeeds { save_alike returned _ }
  claim before save_alike(_, _, given, version, saved) {
    given == some(conclusion)
      and version == current.version
      and saved == assessment_under(conclusion.concluded, current)
  }

  found = assessment.assess(conclusion.concluded, policy_of(current))
  save_alike(edit tx, rows, conclusion, current.version, found)
}

// Takes the conclusion from each of `rows` that was posted with this very expression.
pub fn save_as_posted(
  edit tx: Tx,
  rows: sql.Writable<Dependencies>,
  expression: Str,
  current: policies.Version,
) {
  claim if succeeds { save_alike returned _ }
  claim before save_alike(_, _, given, version, saved) {
    given is none and version == current.version and saved == assessment_under(expression, current)
  }

  found = assessment.assess(expression, policy_of(current))
  save_alike(edit tx, rows.where("expression = {expression}"), none, current.version, found)
}

fn save_alike(
  edit tx: Tx,
  rows: sql.Writable<Dependencies>,
  conclusion: Concluded?,
  policy_version: Int,
  found: Assessment,
) {
  tx.execute("""
    update {rows} set
      conclusion_id = {conclusion?.id}, concluded = {conclusion?.concluded},
      policy_version = {policy_version}, status = {found.status},
      licenses = {found.licenses}::text[], chosen = {found.chosen}, is_smallest = {found.is_smallest},
      alternatives = {found.alternatives}, problem = {found.problem}
    """)
}
