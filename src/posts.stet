// A pipeline posts its project's dependencies, and each is stored with its assessment.
import json { Json }
import sql { Row }
import server/api_keys_sql
import server/db { Tx }
import server/http { SignedIn }
import server/row
import server/verbs { Verbs }
import ./access { Pipeline }
import ./coverage
import ./database
import ./dependencies { Dependency, PackageName, PackageVersion }
import ./findings
import ./judging { assess_and_save }
import ./policies
import ./turns

pub fn add_routes(edit router: http.Router<Text>) {
  // The time limit also bounds how long a list of hard expressions keeps its organization locked.
  options = http.Options { ..access.for_pipelines, max_body: 8 << 20, time_limit: 30s, cpu: 2s }
  router.with(options, group => group.write("POST /pipeline/dependencies", post))
}

type PostedExpression = Text where replace_nuls(it).size <= 8_192, "must be at most 8192 bytes"

fn replace_nuls(text: Str) -> Text { text.replace("\u{0}", "\u{fffd}") }

// A package that declares no license is still recorded, as an invalid finding.
data Posted is Json { package: PackageName, version: PackageVersion, expression: PostedExpression? }

type PostedList = List<Posted> where it.size <= 50_000, "must have at most 50000 items"
data NewList is Json { dependencies: PostedList }

// Its id and its conclusion are left for the caller to set.
fn Posted.in_project(self, project_id: Int) -> Dependency {
  expression = replace_nuls(@expression else "")
  fingerprint = dependencies.fingerprint_of(@package, @version, expression)
  Dependency { id: 0, project_id, fingerprint, package: @package, version: @version, expression }
}

data Stored is Row { id: Int, fingerprint: Text, policy_version: Int, conclusion_id: Int? }

data Summary is Json, Row {
  policy_version: Int,
  allowed: Int,
  unsatisfiable: Int,
  invalid: Int,
  noncompliant: Int,
}

fn post(caller: SignedIn<Text>, new: NewList) -> Summary {
  turns.for_pipeline(caller, :post, () => {
    pipeline = access.pipeline_of(caller)

    // The library would lock the key as the transaction begins, which is too soon.
    db.skip_caller_check(() => db.transaction(tx => replace_list(caller, pipeline, edit tx, new)))
  })
}

// Most builds change few dependencies, so one is only assessed if it's new or stale, or has the
// wrong conclusion.
fn replace_list(caller: SignedIn<Text>, pipeline: Pipeline, edit tx: Tx, new: NewList) -> Summary {
  // The policy is read once the organization is locked, so it can't be edited before the commit.
  claim before policies.current { db.Tx.lock returned _ }
  claim before assess_and_save(_, _, _, used) { last policies.current returned used }

  // So are the conclusions.
  claim before coverage.in_force { db.Tx.lock returned _ }
  claim before assess_and_save { coverage.apply returned _ }
  claim before assess_and_save(_, _, saved, _) {
    last coverage.in_force returned found
      and every each in saved { each.conclusion_id == found.covering(each) }
  }

  // A revocation locks the organization and then the key, so the other order would deadlock.
  claim before api_keys_sql.lock_device { db.Tx.lock returned _ }
  claim if succeeds { api_keys_sql.lock_device returned _ }

  pipeline.lock(caller, edit tx)
  rows = access.own_dependencies(pipeline)
  current = policies.current(edit tx, pipeline.reach().policies())

  var unsaved = Map<Text, Dependency>()
  for posted in new.dependencies {
    dependency = posted.in_project(pipeline.project_id)
    unsaved[dependency.fingerprint] = dependency
  }

  packages = new.dependencies.map(each => Text(each.package))
  in_force = coverage.in_force(edit tx, pipeline.reach(), packages)
  var dropped = List<Int>(), up_to_date = Set<Text>()
  for stored in tx.all<Stored>(
    "select id, fingerprint, policy_version, conclusion_id from {rows}"
  ) {
    posted = unsaved.get(stored.fingerprint) else {
      dropped.push(stored.id)
      continue
    }

    if stored.policy_version == current.version
        and stored.conclusion_id == in_force.covering(posted) {
      _ = up_to_date.add(stored.fingerprint)
    }
  }

  unsaved.retain((fingerprint, _) => not up_to_date.has(fingerprint))
  tx.execute("delete from {rows} where id = any({dropped})")

  // A row that's already stored keeps the id that it has.
  var to_save = unsaved.values()
  first_id = pipeline.new_ids(edit tx, to_save.size)
  for index, edit dependency in to_save { dependency.id = first_id + index }
  coverage.apply(edit tx, pipeline.reach(), in_force, edit to_save)
  assess_and_save(edit tx, rows, to_save, current)
  now = database.now(edit tx)
  tx.must_change("update {access.own_project(pipeline)} set posted_at = {now}")
  row.required(tx.one<Summary>("""
    select {current.version} as policy_version,
      count(*) filter (where status = 'allowed') as allowed,
      count(*) filter (where status = 'unsatisfiable') as unsatisfiable,
      count(*) filter (where status = 'invalid') as invalid,
      count(*) filter (where not is_compliant) as noncompliant
    from {findings.outcomes(pipeline.reach())}
    """))
}
