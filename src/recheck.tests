import keys
import server/scenarios { wait }
import server/test_db
import ./helpers {
  Entry, allow, column, database_keys, found, insert_policy, new_pipeline, passing, post_list,
  sheet_rows, with_server,
}

with scenarios
with Keys, keys.KeyChecks = database_keys()

test "editing the policy re-checks every project of that organization, and no other's" {
  with_server(() => {
    (ann, eve) = (found("acme"), found("globex", "eve"))
    _ = allow(ann, ["MIT"])
    _ = post_list(new_pipeline(ann, "web"), [
      Entry("a", "1.0", "MIT"),
      Entry("b", "1.0", "MIT OR ISC"),
    ])
    _ = post_list(new_pipeline(ann, "api"), [Entry("c", "1.0", "ISC"), Entry("d", "1.0", "(")])
    _ = post_list(new_pipeline(eve, "web"), [Entry("e", "1.0", "ISC")])
    _ = allow(ann, ["ISC"])
    wait(5s)
    page = ann.get("/findings")
    expect column(page, "status") == ["unsatisfiable", "allowed", "allowed", "invalid"]
    expect page.json_at("items.1.chosen") == `[{"license":"ISC"}]`
    expect column(page, "policy_version") == ["2", "2", "2", "2"]
    expect column(eve.get("/findings"), "status") == ["unsatisfiable"]
  })
}

test "a re-check goes on past its first batch" {
  with_server(() => {
    ann = found("acme")
    _ = post_list(new_pipeline(ann, "web"), List.filled_by(2_100, i => Entry("p{i}", "1.0", "MIT")))
    _ = allow(ann, ["MIT"])
    wait(10s)
    expect test_db.rows("select id from dependency where status = 'allowed'").size == 2_100
  })
}

test "a finding is stale until it's re-checked, as it is when it's posted again" {
  with_server(() => {
    ann = found("acme")
    web = new_pipeline(ann, "web")
    _ = post_list(web, [Entry("a", "1.0", "MIT")])
    expect column(ann.get("/findings"), "is_stale") == ["false"]

    expect insert_policy(1, "MIT") == "saved"
    expect column(ann.get("/findings"), "is_stale") == ["true"]
    expect passing(ann, "is_stale") == "a" and sheet_rows(ann)[0]["Awaiting re-check"] == "yes"
    expect post_list(web, [Entry("a", "1.0", "MIT")]).int_at("allowed") == 1
    expect column(ann.get("/findings"), "is_stale") == ["false"]
  })
}

test "whatever fails as two edits race a post, every finding ends up under the latest policy" {
  set_time_limit(5m)
  with_server(() => {
    ann = found("acme")
    (web, api) = (new_pipeline(ann, "web"), new_pipeline(ann, "api"))
    _ = post_list(api, [Entry("a", "1.0", "MIT OR ISC")])
    simulate(() => {
      _ = tasks.map_index(3, i => match i {
        0 => allow(ann, ["MIT"])
        1 => post_list(web, [Entry("b", "1.0", "MIT OR ISC")])
        else => allow(ann, ["ISC"])
      })

      wait(1s)
    })

    wait(2m)
    (policy, page) = (ann.get("/policy"), ann.get("/findings"))
    expect page.int_at("items.size") >= 1
    expect column(page, "policy_version").all(version => version == policy.text_at("version"))
    if policy.int_at("version") > 0 {
      expect column(page, "chosen.0.license")
        .all(license => license == policy.text_at("licenses.0"))
    }
  })
}
