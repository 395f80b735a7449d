// After a policy is edited, a job brings every stored dependency up to date, a batch at a time.
import tasks
import server/db { Tx }
import server/jobs
import server/jobs_sql
import server/owned
import ./access { Admin }
import ./coverage
import ./dependencies { Dependency }
import ./judging
import ./policies

// A job's value is the version that asked for it, but it always works toward the latest.
data Rechecks {}

Rechecks is jobs_sql.Queue<owned.Tenant> {
  name = "rechecks"
  Value = Int
}

// Call this in the transaction that edits the policy, so that neither is saved without the other.
pub fn queue(edit tx: Tx, admin: Admin, version: Int) {
  claim jobs_sql.Queue.add called

  Rechecks {}.add(edit tx, access.job_owner(admin), version, line: "recheck")
}

pub fn run() {
  // A batch of the hardest expressions takes about 5 s. One that didn't fit would never be passed.
  options = jobs.Options { give_up: :not_ever, limits: tasks.Limits { cpu: :total(1m) } }
  Rechecks {}.run_calls(:exact, continue_recheck, options)
}

fn continue_recheck(org: owned.Tenant, _job: jobs.Job<Int>) {
  claim if succeeds { last recheck_batch returned false }

  if db.transaction(tx => recheck_batch(edit tx, org)) { fail jobs.again_in(0s) }
}

// These limit how long a batch keeps the organization's other writes waiting.
const max_batch_rows = 1_000
const max_batch_bytes = 200_000

// Returns whether there may be more. The rows themselves say what's left, so a crash loses nothing.
fn recheck_batch(edit tx: Tx, org: owned.Tenant) -> Bool {
  claim before policies.current { db.Tx.lock returned _ }
  claim before judging.assess_and_save(_, _, _, used) { last policies.current returned used }
  claim before coverage.in_force { db.Tx.lock returned _ }
  claim before judging.assess_and_save(_, _, saved, _) {
    last coverage.in_force returned found
      and every each in saved { each.conclusion_id == found.covering(each) }
  }

  // The job only ends once it has saved a batch that neither limit cut short.
  claim if succeeds and not result {
    last db.Tx.all_up_to_bytes<Dependency> returned (batch, is_cut)
      and not is_cut
      and batch.size != max_batch_rows
      and any judging.assess_and_save(_, _, saved, _) returned _ {
        saved.size == batch.size
          and every at, each in saved { dependencies.is_same(each, batch[at]) }
      }
  }

  worker = access.lock_for_job(edit tx, org)
  rows = worker.dependencies()
  current = policies.current(edit tx, worker.reach().policies())
  var (stale, was_cut) = tx.all_up_to_bytes<Dependency>(
    """
      select {dependencies.columns} from {rows}
      where policy_version < {current.version} order by policy_version, id limit {max_batch_rows}
      """,
    max_batch_bytes,
  )

  in_force = coverage.in_force(edit tx, worker.reach(), stale.map(each => copy each.package))
  coverage.apply(edit tx, worker.reach(), in_force, edit stale)
  fitting = count_fitting(stale)
  judging.assess_and_save(edit tx, rows, stale[..fitting], current)
  was_cut or stale.size == max_batch_rows or fitting < stale.size
}

// A batch grows if it gains conclusions that an earlier build missed. The first always fits.
fn count_fitting(batch: [Dependency]) -> Int {
  claim 0 <= result <= batch.size

  var bytes = 0
  for count, each in batch {
    if bytes > max_batch_bytes { return count }
    bytes += (each.concluded else each.expression).size
  }

  batch.size
}
