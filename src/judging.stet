// Assesses dependencies, and saves the results.
import sql { Row }
import server/db { Tx }
import ./access { Dependencies, Reviewer }
import ./assessment { Assessment }
import ./coverage { Concluded }
import ./dependencies { Dependency }
import ./policies
import ./policy { Policy }
import ./spelling { gist, gist_of_expression }

// The work grows with an expression's length, and other requests get a turn while a batch is saved.
const max_batch_bytes = 4_096

data Assessed is Row { dependency: Dependency, policy_version: Int, assessment: Assessment }

// Adds the dependencies, or brings their rows up to date. The organization has to be locked, or its
// policy could be edited, and its re-check finish, before these rows commit.
pub fn assess_and_save(
  edit tx: Tx,
  rows: sql.Writable<Dependencies>,
  dependencies: [Dependency],
  current: policies.Version,
) {
  // Each saved row has the assessment of its own concluded expression, or else of its posted one,
  // under the version that it names.
  claim before save_batch(_, _, saved) {
    every each in saved { is_under(each, current) }
  }

  // None is left out.
  claim if succeeds {
    every dependency in dependencies {
      any save_batch(_, _, saved) returned _ {
        any each in saved { each.dependency == dependency }
      }
    }
  }

  policy = Policy(current.licenses, current.pairs.value, current.avoid)
  var batch = List<Assessed>(), batch_bytes = 0
  for index, dependency in dependencies {
    invariant every each in batch { is_under(each, current) }
    invariant index < dependencies.size or batch.is_empty()
    invariant every done in dependencies[..index] {
      (any each in batch { each.dependency == done }) or any save_batch(_, _, saved) returned _ {
        any each in saved { each.dependency == done }
      }
    }

    found = assessment.assess(dependency.concluded else dependency.expression, policy)
    batch.push(Assessed { dependency, policy_version: current.version, assessment: found })
    batch_bytes += dependency.expression.size + (dependency.concluded?.size else 0)
    if batch_bytes < max_batch_bytes and index + 1 < dependencies.size { continue }

    save_batch(edit tx, rows, batch)
    batch.clear()
    batch_bytes = 0
  }
}

spec fn is_under(saved: Assessed, version: policies.Version) -> Bool {
  policy = Policy(version.licenses, version.pairs.value, version.avoid)
  saved.policy_version == version.version and match saved.dependency.concluded {
    some(concluded) => saved.assessment == assessment.assess(concluded, policy)
    none => saved.assessment == assessment.assess(saved.dependency.expression, policy)
  }
}

fn save_batch(edit tx: Tx, rows: sql.Writable<Dependencies>, batch: [Assessed]) {
  _ = tx.insert_all(rows, batch, on_conflict: """
    (org, project_id, fingerprint) do update set
      conclusion_id = excluded.conclusion_id, concluded = excluded.concluded,
      policy_version = excluded.policy_version, status = excluded.status,
      licenses = excluded.licenses, chosen = excluded.chosen, is_smallest = excluded.is_smallest,
      alternatives = excluded.alternatives, problem = excluded.problem
    """)
}

// Gives a conclusion to each of `rows` whose expression matches `declared`, or none to each that
// was posted as just that, and judges it again. They're all judged by one expression, so it's
// assessed once, however many they are. A reviewer's change has already locked the organization.
pub fn conclude(
  reviewer: Reviewer,
  edit tx: Tx,
  rows: sql.Writable<Dependencies>,
  declared: Str,
  conclusion: Concluded?,
) {
  // The rows get the assessment of the expression that they'll show, under the version they name.
  claim before save_alike(_, _, posted, given, version, saved) {
    last policies.current returned used and version == used.version and match given {
      some(it) => saved
        == assessment.assess(it.concluded, Policy(used.licenses, used.pairs.value, used.avoid))
      none =>
        saved == assessment.assess(posted, Policy(used.licenses, used.pairs.value, used.avoid))
    }
  }

  claim if succeeds {
    any save_alike(_, _, posted, given, _, _) returned _ {
      posted == declared and given == conclusion
    }
  }

  current = policies.current(edit tx, access.policies(reviewer.viewer))
  policy = Policy(current.licenses, current.pairs.value, current.avoid)
  found = assessment.assess(conclusion?.concluded else declared, policy)
  save_alike(edit tx, rows, declared, conclusion, current.version, found)
}

fn save_alike(
  edit tx: Tx,
  rows: sql.Writable<Dependencies>,
  declared: Str,
  conclusion: Concluded?,
  policy_version: Int,
  found: Assessment,
) {
  tx.execute("""
    update {rows} set
      conclusion_id = {conclusion?.id}, concluded = {conclusion?.concluded},
      policy_version = {policy_version}, status = {found.status},
      licenses = {found.licenses}::text[], chosen = {found.chosen}, is_smallest = {found.is_smallest},
      alternatives = {found.alternatives}, problem = {found.problem}
    where {gist_of_expression} = {gist(declared)}
      and ({conclusion is not none} or expression = {declared})
    """)
}

// Judges one by one the dependencies that `conclude` has left with an ended conclusion. They go
// back to a spelling of their own, or an earlier build missed the conclusion for their version.
pub fn judge_left_over(reviewer: Reviewer, edit tx: Tx, package: Str, ended: [Int]) {
  claim before assess_and_save(_, _, _, used) { last policies.current returned used }

  if ended.is_empty() { return }

  rows = access.dependencies_to_conclude(reviewer, package)
  reach = reviewer.viewer.reach()
  current = policies.current(edit tx, reach.policies())
  in_force = coverage.in_force(edit tx, reach, [package])
  var last_id = 0
  loop {
    var batch = tx.all<Dependency>("""
      select {dependencies.columns} from {rows}
      where conclusion_id = any({ended}) and id > {last_id} order by id limit 1000
      """)
    last_id = batch.last()?.id else return
    coverage.apply(edit tx, reach, in_force, edit batch)
    assess_and_save(edit tx, rows, batch, current)
  }
}
