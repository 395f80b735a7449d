// No route should be able to break a rule about the rows, so these scenes send their own
// statements.
import keys
import sql
import server/scenarios { TestClient, wait }
import server/test_db
import ./helpers {
  Entry, allow, column, conclude, database_keys, end_conclusion, found, hire, insert_policy, listed,
  new_key, new_pipeline, override, post_list, run_sql, totals, with_key, with_server,
}
import ./main

with scenarios
with Keys, keys.KeyChecks = database_keys()

// These refusals have only a code, since their words go to Postgres's log.
const raised: Str = "P0001"
const unique_violation: Str = "23505"
const check_violation: Str = "23514"
const truncate_refused: Str = "55000"

// ## Policies

test "a policy's versions come in order, and none is changed or deleted" {
  with_server(() => {
    _ = allow(found("acme"), ["MIT"])
    globex = found("globex")
    for _ in 0..2 { _ = allow(globex, ["ISC"]) }
    expect run_sql("update policy set licenses = array['GPL']").contains("policy_is_final")
    expect run_sql("delete from policy").contains("policy_is_kept")
    expect insert_policy(3, "MIT").contains("policy_is_next")
    expect insert_policy(2, "MIT") == "saved"
  })
}

fn add_dependency(version: Int) -> Text {
  run_sql("""
    insert into dependency
      (org, project_id, fingerprint, package, version, expression, policy_version, status, licenses, problem)
    select org, id, 'b', 'b', '1.0', '', {version}, 'invalid', array[]::text[], '' from project
    """)
}

test "a dependency is saved only under its own organization's latest policy" {
  with_server(() => {
    (ann, eve) = (found("acme"), found("globex"))
    _ = (allow(ann, ["MIT"]), allow(eve, ["MIT"]))
    _ = post_list(new_pipeline(ann, "web"), [Entry("a", "1.0", "MIT")])
    wait(5s)
    expect insert_policy(2, "MIT") == "saved"
    for version in [0, 1, 3] {
      expect add_dependency(version).starts_with(raised)
      expect run_sql("update dependency set policy_version = {version}").starts_with(raised)
    }

    expect add_dependency(2) == "saved"
    expect run_sql("update dependency set policy_version = 2") == "saved"
  })
}

// ## Overrides

// Runs `scene` once acme has one dependency, which has one override. cy is a viewer.
fn with_override(scene: fn()) {
  with_server(() => {
    ann = found("acme")
    _ = (hire(ann, "bo", "reviewer"), hire(ann, "cy", "viewer"), found("globex", "eve"))
    _ = post_list(new_pipeline(ann, "web"), [Entry("a", "1.0", "GPL")])
    _ = new_pipeline(ann, "api")
    expect override(ann, ann.get("/findings").text_at("items.0.id"), "accepted").status() == 201
    scene()
  })
}

const other_project: Sql = "project_id = (select id from project where name = 'api')"
const ending: Sql = "ended_by = 'bo', ended_at = now()"

test "an override can be ended once, and is never changed otherwise or deleted" {
  with_override(() => {
    changes: List<Sql> = [
      "id = id + 1",
      other_project,
      "decision = 'rejected'",
      "reason = 'another'",
      "reviewer = 'bo'",
      "reviewer_id = 'bo'",
      "recorded_at = recorded_at - interval '1 day'",
    ]

    for change in changes {
      expect run_sql("update override set {change}, {ending}").contains("override_only_ends")
    }

    expect run_sql("update override set concluded = 'MIT', {ending}")
      .contains("override_keeps_what_was_concluded")
    expect run_sql("update override set {ending}") == "saved"
    expect run_sql("update override set ended_by = 'cy'").contains("override_only_ends")
    expect run_sql("update override set ended_by = null, ended_at = null")
      .contains("override_only_ends")
    expect run_sql("delete from override").contains("override_is_kept")
    expect run_sql("truncate override").starts_with(truncate_refused)
  })
}

test "a dependency's row never becomes another's" {
  with_override(() => {
    changes: List<Sql> = [
      "id = id + 1",
      other_project,
      "fingerprint = 'b'",
      "package = 'b'",
      "version = '2.0'",
      "expression = 'MIT'",
    ]

    for change in changes {
      expect run_sql("update dependency set {change}").contains("dependency_is_the_same")
    }
  })
}

// Adds an override that has the first one's fingerprint.
fn add_override(
  login: Str = "bo@acme",
  version: Str = "1.0",
  decision: Str = "accepted",
  reason: Str = "why",
) -> Text {
  run_sql("""
    insert into override (org, project_id, fingerprint, package, version, expression, decision, reason, reviewer, reviewer_id)
    select org, project_id, fingerprint, package, {version}, expression, {decision}, {reason}, 'someone',
      (select id from st_member where name = {login})
    from override
    """)
}

test "a new override names its own dependency, a reviewer and a reason, and is the only current one" {
  with_override(() => {
    expect add_override().starts_with(unique_violation)
    expect run_sql("update override set {ending}") == "saved"
    expect add_override(login: "cy@acme").contains("override_is_by_a_reviewer")
    expect add_override(login: "eve@globex").contains("override_is_by_a_reviewer")
    expect add_override(version: "2.0").starts_with(check_violation)
    expect add_override(decision: "maybe").starts_with(check_violation)
    expect add_override(reason: " ").starts_with(check_violation)
    expect add_override() == "saved"
  })
}

// ## Conclusions

// Runs `scene` once acme has concluded that every version of a, declared as "GPL", is MIT.
fn with_conclusion(scene: fn()) {
  with_server(() => {
    ann = found("acme")
    _ = (hire(ann, "bo", "reviewer"), hire(ann, "cy", "viewer"), found("globex", "eve"))
    expect conclude(ann, "a", "GPL", "MIT").status() == 201
    scene()
  })
}

test "a conclusion can be ended once, and is never changed otherwise or deleted" {
  with_conclusion(() => {
    changes: List<Sql> = [
      "id = id + 1",
      "org = (select id from organization where handle = 'globex')",
      `package = 'b', fingerprint = encode(sha256('["b",null,"GPL"]'), 'hex')`,
      "concluded = 'ISC'",
      "reason = 'another'",
      "reviewer = 'bo'",
      "reviewer_id = 'bo'",
      "recorded_at = recorded_at - interval '1 day'",
    ]

    for change in changes {
      expect run_sql("update conclusion set {change}, {ending}").contains("conclusion_only_ends")
    }

    subjects: List<Sql> = ["package = 'b'", "version = ''", "declared = 'gpl'"]
    for change in subjects {
      expect run_sql("update conclusion set {change}, {ending}").starts_with(check_violation)
    }

    expect run_sql("update conclusion set {ending}") == "saved"
    expect run_sql("update conclusion set ended_by = 'cy'").contains("conclusion_only_ends")
    expect run_sql("update conclusion set ended_by = null, ended_at = null")
      .contains("conclusion_only_ends")
    expect run_sql("delete from conclusion").contains("conclusion_is_kept")
    expect run_sql("truncate conclusion").starts_with(truncate_refused)
  })
}

// Adds a conclusion for the first one's package.
fn add_conclusion(login: Str = "bo@acme", reason: Str = "why") -> Text {
  run_sql("""
    insert into conclusion (id, org, fingerprint, package, declared, concluded, reason, reviewer, reviewer_id, recorded_at)
    select id + 1, org, fingerprint, package, declared, concluded, {reason}, 'someone',
      (select id from st_member where name = {login}), now()
    from conclusion
    """)
}

test "a new conclusion names a reviewer and a reason, and is the only current one" {
  with_conclusion(() => {
    expect add_conclusion().starts_with(unique_violation)
    expect run_sql("update conclusion set {ending}") == "saved"
    expect add_conclusion(login: "cy@acme").contains("conclusion_is_by_a_reviewer")
    expect add_conclusion(login: "eve@globex").contains("conclusion_is_by_a_reviewer")
    expect add_conclusion(reason: " ").starts_with(check_violation)
    expect add_conclusion() == "saved"
  })
}

test "a dependency is saved only with a current conclusion of its organization's that names it" {
  with_server(() => {
    (ann, eve) = (found("acme"), found("globex", "eve"))
    _ = post_list(new_pipeline(ann, "web"), [Entry("a", "1.0", "GPL")])
    others = [
      conclude(ann, "a", "GPL", "MIT"),  // This is replaced below.
      conclude(ann, "b", "GPL", "MIT"),
      conclude(ann, "a", "GPL+", "MIT"),
      conclude(ann, "a", "GPL", "MIT", "2.0"),
      conclude(eve, "a", "GPL", "MIT"),
    ]

    own = conclude(ann, "a", "GPL", "MIT").int_at("id")
    for other in others {
      expect run_sql("update dependency set conclusion_id = {other.int_at("id")}")
        .starts_with(raised)
    }

    changes: List<Sql> = ["conclusion_id = null", "concluded = null", "concluded = 'mit'"]
    for change in changes {
      expect run_sql("update dependency set {change}").starts_with(raised)
    }

    expect run_sql("update dependency set conclusion_id = {own}") == "saved"
    expect run_sql("""
      insert into dependency
        (org, project_id, fingerprint, package, version, expression, policy_version, status, licenses, problem, conclusion_id, concluded)
      select org, project_id, 'b', 'b', version, expression, 0, 'invalid', licenses, '', conclusion_id, concluded
      from dependency
      """)
      .starts_with(raised)
  })
}

// ## Upgrading

// How many of the migrations two earlier builds had.
const steps_before_rules = 16      // The last was create_invitation.
const steps_before_spellings = 40  // The last was add_policy_avoid.

const old_org: Sql = "'tenant:00000000000000000000000000000001'"
const old_project_id = 1

// An organization that allows MIT and has one project, as either build saved it.
const old_organization: List<Sql> = [
  "insert into organization values ({old_org}, 'acme')",
  "insert into policy (org, version, licenses, pairs, edited_by) values ({old_org}, 1, '\{MIT\}', '[]', 'ann')",
  "insert into project (org, name) values ({old_org}, 'web')",
]

// Runs `scene` on rows from the build before the database had rules. They have a stale finding, an
// override with that decision, and ids from sequences.
fn with_old_override(decision: Sql, scene: fn()) {
  rows: List<Sql> = [
    """
      insert into dependency
        (org, project_id, fingerprint, package, version, expression, policy_version, status, licenses, problem)
      values ({old_org}, 1,
        'a1872408c6fa9e6f9c468e75c73a2ec225c483799f608426403e0bf228bf564c',
        'a', '1.0', '', 0, 'invalid', '\{\}', 'expected a license')
      """,
    """
      insert into override
        (org, project_id, fingerprint, package, version, expression, decision, reason, reviewer, reviewer_id)
      select org, project_id, fingerprint, package, version, expression, {decision}, 'why', 'bo', 'has left'
      from dependency
      """,
  ]

  steps = Migrations.steps[..steps_before_rules]
  test_db.run(main.main, steps, inserts: old_organization + rows, scene)
}

// The old rows have no account to sign in with, so this founds another organization and moves its
// admin's seat to the old one.
fn old_admin() -> TestClient {
  ann = found("new")
  expect run_sql("update st_seat set tenant = {old_org}") == "saved"
  ann
}

test "the rules and the new ids can be added to a database that has rows" {
  with_old_override("'accepted'", () => {
    expect test_db.rows("select d.id, o.id from dependency d join override o using (fingerprint)")
      == [[some("1"), some("1")]]
    expect run_sql("delete from override").contains("override_is_kept")
  })
}

test "a version of the policy from before `avoid` has an empty one" {
  with_old_override("'accepted'", () => {
    ann = old_admin()
    first = ann.get("/policy/1")
    expect first.json_at("licenses") == `["MIT"]` and first.json_at("avoid") == "[]"
  })
}

test "an acceptance from before conclusions applies just while its finding has none" {
  with_old_override("'accepted'", () => {
    ann = old_admin()
    before = ann.get("/findings")
    expect before.text_at("items.0.override") == "accepted"

    recorded = conclude(ann, "a", "", "AGPL-3.0-only")
    expect ann.get("/findings").text_at("items.0.is_compliant") == "false"
    expect end_conclusion(ann, recorded) == 204
    after = ann.get("/findings")
    for field in ["id", "status", "override", "override_reason", "is_compliant"] {
      expect after.text_at("items.0.{field}") == before.text_at("items.0.{field}")
    }
  })
}

test "a rejection from before conclusions applies whatever is concluded" {
  with_old_override("'rejected'", () => {
    ann = old_admin()
    expect conclude(ann, "a", "", "MIT").status() == 201
    page = ann.get("/findings")
    expect ["status", "override", "is_compliant"].map(field => page.text_at("items.0.{field}"))
      == ["allowed", "rejected", "false"]
  })
}

test "of an earlier build's rejections of one version, the newest shows, and all end together" {
  with_server(() => {
    ann = found("acme")
    _ = post_list(new_pipeline(ann, "web"), [
      Entry("a", "1.0", "MIT"),
      Entry("a", "1.0", "ISC"),
      Entry("a", "1.0", "Zlib"),
    ])
    expect run_sql("""
      insert into override
        (id, org, project_id, fingerprint, package, version, expression, decision, reason, reviewer, reviewer_id)
      select id, org, project_id, fingerprint, package, version, expression,
        case expression when 'Zlib' then 'accepted' else 'rejected' end, expression, 'ann', who
      from dependency, st_seat order by id desc
      """)
      == "saved"

    page = ann.get("/findings")
    expect column(page, "override_reason") == ["ISC", "ISC", "ISC"]
    expect ann.delete("/findings/{page.text_at("items.0.id")}/override").status() == 204
    expect column(ann.get("/findings?filter=override!%3Dnull"), "override_reason") == ["Zlib"]
  })
}

fn fingerprint(texts: Sql) -> Sql {
  "encode(sha256(convert_to(to_json({texts})::text, 'UTF8')), 'hex')"
}

// Starts on rows from the last build that matched conclusions letter for letter, and gives `scene`
// the admin and web's pipeline. Each dependency was allowed, and those of p were once rejected.
fn with_exact_matches(conclusions: Sql, dependencies: Sql, scene: fn(TestClient, TestClient)) {
  rows: List<Sql> = [
    "insert into st_seat (tenant, who, role) values ({old_org}, 'bo', 'reviewer')",
    """
      insert into conclusion
        (org, fingerprint, reason, reviewer, reviewer_id, recorded_at, id, package, version, declared, concluded)
      select {old_org}, {fingerprint("array[package, version, declared]")}, 'why', 'bo', 'bo', now(), *
      from (values {conclusions}) c(id, package, version, declared, concluded)
      """,
    """
      insert into dependency
        (org, project_id, fingerprint, policy_version, status, licenses, chosen, is_smallest, concluded,
          id, package, version, expression, conclusion_id)
      select {old_org}, 1, {fingerprint("array[package, version, expression]")}, 1, 'allowed', array['mit'],
        jsonb_build_array(jsonb_build_object('license', 'MIT')), true,
        (select concluded from conclusion where id = conclusion_id), *
      from (values {dependencies}) d(id, package, version, expression, conclusion_id)
      """,
    """
      insert into override
        (org, project_id, fingerprint, package, version, expression, decision, reason, reviewer, reviewer_id)
      select org, 1, {fingerprint("array[package, version, 'MIT']")}, package, version, 'MIT', 'rejected', 'why', 'bo', 'bo'
      from dependency where package = 'p'
      """,
  ]

  steps = Migrations.steps[..steps_before_spellings]
  test_db.run(main.main, steps, inserts: old_organization + rows, () => {
    ann = old_admin()
    scene(ann, with_key(new_key(ann, old_project_id)))
  })
}

test "a stored rejection covers other spellings at once, and a stored conclusion by the next post" {
  with_exact_matches(
    "(1, 'c', null, 'MIT', 'Zlib'), (2, 'c', null, 'mit', 'AGPL-3.0-only')",
    "(3, 'p', '1', 'mit', null), (4, 'c', '1', 'MIT', 1), (5, 'c', '2', '(MIT)', null)",
    (ann, web) => {
      expect column(ann.get("/findings"), "is_compliant") == ["false", "true", "true"]
      expect listed(ann)[0].override == some(:rejected)
      expect totals(post_list(web, [
        Entry("p", "1", "mit"),
        Entry("c", "1", "MIT"),
        Entry("c", "2", "(MIT)"),
      ])) == [1, 2, 0, 3]
      expect listed(ann).map(each => "{each.id} {each.concluded else "none"}")
        == ["3 none", "4 AGPL-3.0-only", "5 AGPL-3.0-only"]
    },
  )
}

test "whatever is recorded or ended among stored conclusions that tie, the right one comes to apply" {
  set_time_limit(2m)
  with_exact_matches(
    """
      (1, 'd', '1', 'MIT', 'L1'), (2, 'd', '1', '(mit)', 'L2'),
      (3, 'd', null, 'mit', 'L3'), (4, 'd', null, '(MIT)', 'L4')
      """,
    """
      (5, 'd', '1', 'MIT', 1), (6, 'd', '1', '(mit)', 2), (7, 'd', '1', 'mit', 3),
      (8, 'd', '1', '(MIT)', 4), (9, 'd', '1', 'Mit', null),
      (10, 'd', '2', 'mit', 3), (11, 'd', '2', '(MIT)', 4), (12, 'd', '2', 'Mit', null)
      """,
    (ann, web) => {
      before = listed(ann)
      ended: List<Int> = each([], [1], [2], [3], [4], [2, 1], [4, 3])
      for id in ended { expect ann.delete("/conclusions/{id}").status() == 204 }

      // These are oldest first.
      var for_one = [1, 2].filter(id => not ended.has(id)).map(id => "L{id}")
      var for_all = [3, 4].filter(id => not ended.has(id)).map(id => "L{id}")
      if ended.is_empty() and each(false, true) {
        version: Str? = each(none, some("1"))
        expect conclude(ann, "d", "Mit", "New", version).status() == 201
        if version is none { for_all = ["New"] } else { for_one = ["New"] }
      }

      current = for_all + for_one
      right = before.map(each => copy (if each.version == "1" { current } else { for_all }).last())

      // Until then a finding may keep what it had, so long as that hasn't ended.
      for at, finding in listed(ann) {
        expect finding.concluded == right[at] or finding == before[at]
        if finding.concluded is some(shown) { expect current.has(shown) }
      }

      if each(false, true) {
        _ = post_list(web, before.map(each => Entry("d", each.version, each.expression)))
      } else {
        _ = allow(ann, ["MIT"])
        wait(5s)
      }

      expect listed(ann).map(each => copy each.concluded) == right
      expect listed(ann).map(each => each.id) == before.map(each => each.id)
    },
  )
}

test "a re-check finishes even if stored findings gain more concluded text than one batch has room for" {
  var rows: Sql = "(2, 'd', '2', 'mit', null::bigint)"
  for id in 3..62 { rows = "{rows}, ({id}, 'd', {id}::text, 'mit', null)" }
  with_exact_matches("(1, 'd', null, 'MIT', repeat('L', 8000))", rows, (ann, _) => {
    _ = allow(ann, ["MIT"])
    wait(5s)
    expect listed(ann).count(each => each.concluded is not none and not each.is_stale) == 60
  })
}
