// This checks a rule that spans the routes. Each route's own tests are beside it.
import json
import keys
import server/scenarios { TestClient }
import ./helpers {
  Entry, add_filter, column, conclude, database_keys, found, new_key, new_project, override,
  post_list, send_invitation, staff_path, with_key, with_server,
}

with scenarios
with Keys, keys.KeyChecks = database_keys()

// Returns the id of everything that `admin` can remove, and whatever could be mistaken for one.
fn add_removables(admin: TestClient, projects: [Int]) -> List<Text> {
  var names: List<Text> = ["ci", "bo", "0"]
  for project in projects {
    key = new_key(admin, project)
    _ = post_list(with_key(key), [Entry("a", "1.0", "GPL"), Entry("b", "1.0", "GPL")])
    names += ["{project}", key.text_at("id"), key.text_at("key")]
  }

  findings = column(admin.get("/findings"), "id")
  names + findings + [
    override(admin, findings[0], "accepted").text_at("id"),
    conclude(admin, "b", "GPL", "MIT").text_at("id"),
    send_invitation(admin, "bo", "viewer").text_at("id"),
    add_filter(admin, "stale", "is_stale").text_at("id"),
  ]
}

// The paths that a DELETE would have an effect on, going by what's listed.
fn removable_paths(admin: TestClient, projects: [Int]) -> List<Text> {
  var paths = column(admin.get("/staff"), "id").map(id => "/staff/{id}")
  paths += column(admin.get("/filters"), "id").map(id => "/filters/{id}")
  paths += column(admin.get("/findings?filter=override!%3Dnull"), "id")
    .map(id => "/findings/{id}/override")
  for each in json.parse(admin.get("/conclusions").body).at("items").items() {
    if each.at("ended_at").as_text() is none { paths.push("/conclusions/{each.at("id").int()}") }
  }

  for project in projects {
    keys = admin.get("/projects/{project}/keys")
    for i in 0..keys.int_at("size") {
      paths.push("/projects/{project}/keys/{keys.text_at("{i}.id")}")
    }
  }

  paths
}

test "a removal succeeds exactly when it removes what it names, and removes nothing else" {
  set_time_limit(2m)
  with_server(() => {
    (ann, eve) = (found("acme"), found("globex", "eve"))
    projects = [new_project(ann, "web"), new_project(ann, "api")]
    names = add_removables(ann, projects) + add_removables(eve, [new_project(eve, "web")])
    var left = removable_paths(ann, projects)
    for name in names {
      paths = [
        "/staff/{name}",
        "/filters/{name}",
        "/findings/{name}/override",
        "/conclusions/{name}",
      ] + projects.map(project => "/projects/{project}/keys/{name}")
      for path in paths + paths {
        status = if left.has(path) { 204 } else { 404 }
        expect "{path}: {ann.delete(path).status()}" == "{path}: {status}"
        left.retain(other => other != path)
      }

      expect removable_paths(ann, projects) == left
    }

    expect left == [staff_path(ann)]
  })
}
