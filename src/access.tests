import keys
import server/access_test { Customer }
import server/scenarios { Reply, TestClient, anonymous, move_clock }
import server/two_worlds
import ./helpers {
  Entry, accept_invitation, add_filter, allow, column, conclude, credentials, database_keys,
  end_conclusion, found, hire, new_pipeline, new_project, override, packages, post_list, run_sql,
  send_invitation, sheet_rows, staff_path, try_login, with_findings, with_server,
}

with scenarios
with Keys, keys.KeyChecks = database_keys()

// ## Ids

test "ids keep rising if the clock is set back, so a deleted finding's is never used again" {
  with_server(() => {
    ann = found("acme")
    web = new_pipeline(ann, "web")
    var last = 0
    for expression in ["MIT", "ISC", "Zlib"] {
      _ = post_list(web, [Entry("a", "1.0", expression), Entry("b", "1.0", expression)])
      page = ann.get("/findings")
      expect last < page.int_at("items.0.id") < page.int_at("items.1.id") < 1 << 53
      last = page.int_at("items.1.id")
      _ = post_list(web, [])
      move_clock(-1m)
    }
  })
}

test "two organizations' findings and overrides stay apart even if they have the same ids" {
  with_server(() => {
    admins = [found("acme"), found("globex")]
    expect run_sql("update organization set last_id = 8000000000000000") == "saved"
    id = "8000000000000001"
    for i, admin in admins {
      _ = post_list(new_pipeline(admin, "web"), [Entry("p{i}", "1.0", "GPL")])
      expect override(admin, id, "accepted", "reason {i}").int_at("id") == 8_000_000_000_000_002
      expect add_filter(admin, "own", "package = 'p{i}'").int_at("id") == 8_000_000_000_000_003
    }

    for i, admin in admins {
      expect column(admin.get("/findings?filter_id=8000000000000003"), "override_reason")
        == ["reason {i}"]
      expect admin.get("/findings/{id}").text_at("package") == "p{i}"
      expect admin.delete("/findings/{id}/override").status() == 204
      expect admin.delete("/filters/8000000000000003").status() == 204
    }
  })
}

// ## Keeping organizations apart

test "another organization's findings and overrides are out of reach, whatever the filter" {
  with_server(() => {
    (ann, eve) = (with_findings(), found("globex", "eve"))
    id = ann.get("/findings").text_at("items.1.id")
    _ = override(ann, id, "accepted")
    _ = post_list(new_pipeline(eve, "web"), [Entry("b", "1.0", "GPL-2.0")])
    for query in ["", "project=web", "license=GPL-2.0", "filter=true"] {
      expect packages(eve, query) == "b" and sheet_rows(eve, query).size == 1
    }

    expect column(eve.get("/findings"), "is_compliant") == ["false"]
    expect eve.get("/findings/{id}").status() == 404
      and override(eve, id, "rejected").status() == 404
    expect eve.delete("/findings/{id}/override").status() == 404
  })
}

fn set_up_organization(name: Str) -> Customer {
  admin = found(name, name)
  (reviewer, viewer) =
    (hire(admin, "{name}-reviewer", "reviewer"), hire(admin, "{name}-viewer", "viewer"))
  spare = hire(admin, "{name}-spare", "admin")
  _ = admin.put(staff_path(spare), `{"role":"admin"}`)
  _ = allow(admin, ["MIT", "LicenseRef-{name}"])
  pipeline = new_pipeline(admin, "{name}-web")
  _ = new_project(admin, "{name}-api")
  _ = post_list(pipeline, [
    Entry("{name}-a", "1.0", "LicenseRef-{name}"),
    Entry("{name}-b", "1.0", "GPL OR {name}"),
  ])
  for id in column(admin.get("/findings"), "id") {
    _ = override(reviewer, id, "accepted", "{name}'s reason")
  }

  _ = end_conclusion(reviewer, conclude(reviewer, "{name}-b", "GPL OR {name}", "{name}-old"))
  _ = conclude(reviewer, "{name}-a", "LicenseRef-{name}", "{name}-real", "1.0", "{name} read it")
  concluded = admin.get("/findings").text_at("items.0.id")
  _ = override(reviewer, concluded, "accepted", "{name}'s new reason", "{name}-real")
  saved = add_filter(admin, "{name}'s filter", "license.id != '{name}'").int_at("id")
  for path in ["/findings", "/audit-sheet"] { _ = admin.get("{path}?filter_id={saved}") }
  Customer {
    people: [copy admin, copy reviewer, copy viewer, copy pipeline],
    refused: [
      (copy reviewer, "POST PUT DELETE /staff/* /policy /projects/*"),
      (copy viewer, "POST PUT DELETE /staff/* /policy /projects/* /findings/* /conclusions/*"),
      (pipeline, "/* except /pipeline/* /organizations /login /join /healthz"),
    ],
    leavers: [(copy spare, admin.new_request("DELETE", staff_path(spare), ""))],
  }
}

// This finds each route by itself, and fails if one organization can see or change another's data.
test "each route keeps organizations apart" {
  set_time_limit(10m)
  access_test.run(with_server, set_up_organization, [
    :shared_input("POST /join", "code"),  // An invitation works for whoever it's handed to.
  ])
}

// ## What a reply gives away
// Each scene is played twice, with a secret and without it, and outsiders have to be sent the same
// bytes in both. They call every route afterward.

const list: List<Entry> = [Entry("a", "1.0", "MIT"), Entry("b", "1.0", "GPL OR ISC")]

// Posts a list, overrides its last finding and returns that finding.
fn post_and_review(reviewer: TestClient, pipeline: TestClient) -> Reply {
  expect post_list(pipeline, list).status() == 200
  id = pipeline.get("/pipeline/findings").text_at("items.1.id")
  expect override(reviewer, id, "accepted").status() == 201
  reviewer.get("/findings/{id}")
}

// Adds a row to each table. Every organization uses the same names.
fn do_some_of_everything(admin: TestClient, secret: Str) -> Reply {
  _ = allow(admin, ["MIT"])
  _ = (
    accept_invitation(send_invitation(admin, "bo", "viewer"), secret),
    send_invitation(admin, "cy", "viewer"),
  )
  _ = conclude(admin, "a", "MIT", "ISC")
  _ = add_filter(admin, "copyleft", `license.id = "GPL"`)
  post_and_review(admin, new_pipeline(admin, "api"))
}

const narrowed: List<Text> = [
  "limit=1", "project=api", "license=GPL", "filter=not%20is_compliant", "filter=is_stale",
]

test "no reply depends on what another organization has stored" {
  set_time_limit(15m)

  // An invitation works for whoever it's handed to.
  two_worlds.run(with_server, except: ["POST /join"], worlds => {
    (ann, eve) = (found("acme"), found("globex", "eve"))
    pipeline = new_pipeline(eve, "web")
    _ = post_list(pipeline, list)
    _ = worlds.secretly(
      owner: ann,
      outsiders: [eve, pipeline, anonymous()],
      () => do_some_of_everything(ann, "known only at acme"),
    )
    _ = do_some_of_everything(eve, "known only at globex")

    // A stranger guesses who works at acme, until the rate limits stop them.
    for _ in 0..12 {
      _ = anonymous().post("/organizations", credentials("acme", "bo"))
      _ = try_login("acme", "bo", "a wrong password")
    }

    for path in ["/findings", "/audit-sheet", "/pipeline/findings"] {
      worlds.also_get(narrowed.map(query => "{path}?{query}"))
    }
  })
}

test "no reply to a project's key depends on another project" {
  set_time_limit(10m)
  two_worlds.run(with_server, worlds => {
    ann = found("acme")
    _ = allow(ann, ["MIT"])
    web = new_pipeline(ann, "web")
    _ = worlds.secretly(
      owner: ann,
      outsiders: [web],
      () => post_and_review(ann, new_pipeline(ann, "api")),
    )
    _ = post_list(web, list)
    _ = add_filter(web, "api", `project = "api"`)
    worlds.also_get(narrowed.map(query => "/pipeline/findings?{query}"))
  })
}
