// Each scene is played twice, with a secret and without it, and outsiders have to be sent the same
// bytes in both. They call every route afterward.
import keys
import server/scenarios { Reply, TestClient, anonymous }
import server/two_worlds
import ./helpers {
  Entry, accept_invitation, add_filter, allow, conclude, credentials, database_keys, found,
  new_pipeline, override, post_list, send_invitation, try_login, with_server,
}

with scenarios
with Keys, keys.KeyChecks = database_keys()

const list: List<Entry> = [Entry("a", "1.0", "MIT"), Entry("b", "1.0", "GPL OR ISC")]

// Posts a list, overrides its last finding and returns that finding.
fn post_and_review(reviewer: TestClient, pipeline: TestClient) -> Reply {
  expect post_list(pipeline, list).status() == 200
  id = pipeline.get("/pipeline/findings").text_at("items.1.id")
  expect override(reviewer, id, "accepted").status() == 201
  reviewer.get("/findings/{id}")
}

// Adds a row to each table. Every organization uses the same names.
fn do_some_of_everything(admin: TestClient, secret: Str) -> Reply {
  _ = allow(admin, ["MIT"])
  _ = (
    accept_invitation(send_invitation(admin, "bo", "viewer"), secret),
    send_invitation(admin, "cy", "viewer"),
  )
  _ = conclude(admin, "a", "MIT", "ISC")
  _ = add_filter(admin, "copyleft", `license.id = "GPL"`)
  post_and_review(admin, new_pipeline(admin, "api"))
}

const narrowed: List<Text> = [
  "limit=1", "project=api", "license=GPL", "filter=not%20is_compliant", "filter=is_stale",
]

test "no reply depends on what another organization has stored" {
  set_time_limit(15m)

  // An invitation works for whoever it's handed to.
  two_worlds.run(with_server, except: ["POST /join"], worlds => {
    (ann, eve) = (found("acme"), found("globex", "eve"))
    pipeline = new_pipeline(eve, "web")
    _ = post_list(pipeline, list)
    _ = worlds.secretly(
      owner: ann,
      outsiders: [eve, pipeline, anonymous()],
      () => do_some_of_everything(ann, "known only at acme"),
    )
    _ = do_some_of_everything(eve, "known only at globex")

    // A stranger guesses who works at acme, until the rate limits stop them.
    for _ in 0..12 {
      _ = anonymous().post("/organizations", credentials("acme", "bo"))
      _ = try_login("acme", "bo", "a wrong password")
    }

    for path in ["/findings", "/audit-sheet", "/pipeline/findings"] {
      worlds.also_get(narrowed.map(query => "{path}?{query}"))
    }
  })
}

test "no reply to a project's key depends on another project" {
  set_time_limit(10m)
  two_worlds.run(with_server, worlds => {
    ann = found("acme")
    _ = allow(ann, ["MIT"])
    web = new_pipeline(ann, "web")
    _ = worlds.secretly(
      owner: ann,
      outsiders: [web],
      () => post_and_review(ann, new_pipeline(ann, "api")),
    )
    _ = post_list(web, list)
    _ = add_filter(web, "api", `project = "api"`)
    worlds.also_get(narrowed.map(query => "/pipeline/findings?{query}"))
  })
}
