// No route should be able to break a rule about the rows, so these scenes send their own
// statements.
import keys { FakeKeys }
import sql
import server/scenarios { wait }
import server/test_db
import ./main { allow, found, new_pipeline, post_list, with_server }

with scenarios
with Keys, KeyChecks = FakeKeys.with_keys([("DATABASE_URL", "".bytes)])

// Returns why the database refused the statement, or "saved".
fn outcome(statement: Sql) -> Text {
  with db.Pool = db.new_pool(), db.Db = test_db.of_scene() {
    _ = db.execute(db.unchecked(statement)) catch e { return "{e.code}: {e.detail()}" }
  }

  "saved"
}

fn add_version(version: Int) -> Text {
  outcome("""
    insert into policy (org, version, licenses, pairs, edited_by)
    select id, {version}, array['MIT'], '[]', 'ann' from organization where handle = 'acme'
    """)
}

test "a policy's versions come in order, and none is changed or deleted" {
  with_server(() => {
    _ = allow(found("acme"), ["MIT"])
    globex = found("globex")
    for _ in 0..2 { _ = allow(globex, ["ISC"]) }
    expect outcome("update policy set licenses = array['GPL']").contains("policy_is_final")
    expect outcome("delete from policy").contains("policy_is_kept")
    expect add_version(3).contains("policy_is_next")
    expect add_version(2) == "saved"
  })
}

// The code of a trigger's `raise`, whose words only go to Postgres's log.
const raised: Str = "P0001"

fn add_dependency(version: Int) -> Text {
  outcome("""
    insert into dependency
      (org, project_id, fingerprint, package, version, expression, policy_version, status, licenses, problem)
    select org, id, 'b', 'b', '1.0', '', {version}, 'invalid', array[]::text[], '' from project
    """)
}

test "a dependency is saved only under its own organization's latest policy" {
  with_server(() => {
    (ann, eve) = (found("acme"), found("globex"))
    _ = (allow(ann, ["MIT"]), allow(eve, ["MIT"]))
    _ = post_list(new_pipeline(ann, "web"), [("a", "MIT")])
    wait(5s)
    expect add_version(2) == "saved"
    for version in [0, 1, 3] {
      expect add_dependency(version).starts_with(raised)
      expect outcome("update dependency set policy_version = {version}").starts_with(raised)
    }

    expect add_dependency(2) == "saved"
    expect outcome("update dependency set policy_version = 2") == "saved"
  })
}
