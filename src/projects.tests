import keys
import tasks
import server/scenarios
import ./helpers {
  Entry, database_keys, found, hire, new_key, new_pipeline, new_project, packages, post_list,
  staff_path, with_key, with_server,
}

with scenarios
with Keys, keys.KeyChecks = database_keys()

test "a key works for its project until it's revoked, and only on a pipeline's routes" {
  with_server(() => {
    ann = found("acme")
    web = new_project(ann, "web")
    (first, second) = (new_key(ann, web), new_key(ann, web))
    expect with_key(first).get("/pipeline").text_at("name") == "web"
    expect with_key(first).get("/policy").status() == 401 and ann.get("/pipeline").status() == 401
    expect ann.delete("/projects/{web}/keys/{first.text_at("id")}").status() == 204
    expect with_key(first).get("/pipeline").status() == 401
    expect with_key(second).get("/pipeline").status() == 200
    expect ann.get("/projects/{web}/keys").int_at("size") == 1
  })
}

test "revoking a key under the wrong project, or by its secret, is refused" {
  with_server(() => {
    ann = found("acme")
    (web, api) = (new_project(ann, "web"), new_project(ann, "api"))
    key = new_key(ann, web)
    expect ann.delete("/projects/{api}/keys/{key.text_at("id")}").status() == 404
    expect ann.delete("/projects/{web}/keys/{key.text_at("key")}").status() == 404
    expect with_key(key).get("/pipeline").status() == 200
  })
}

test "making a key takes an admin of the project's organization, and their password" {
  with_server(() => {
    ann = found("acme")
    web = new_project(ann, "web")
    expect new_key(ann, web, "a wrong password").status() == 403
    expect new_key(hire(ann, "bo", "reviewer"), web).status() == 403
    expect new_key(found("globex"), web).status() == 404
    expect ann.post("/projects", `{"name":"web"}`).status() == 409
  })
}

test "a key outlasts the admin who made it" {
  with_server(() => {
    ann = found("acme")
    bo = hire(ann, "bo", "admin")
    pipeline = new_pipeline(bo, "web")
    expect ann.delete(staff_path(bo)).status() == 204
    expect pipeline.get("/pipeline").status() == 200
  })
}

test "a post that races its key's revocation is saved whole or refused" {
  with_server(() => {
    ann = found("acme")
    web = new_project(ann, "web")
    key = new_key(ann, web)
    statuses = tasks.map_index(2, i => match i {
      0 => ann.delete("/projects/{web}/keys/{key.text_at("id")}").status()
      else =>
        post_list(with_key(key), [Entry("a", "1.0", "MIT"), Entry("b", "1.0", "MIT")]).status()
    })

    saved = packages(ann, "")
    expect statuses == [204, 200] and saved == "ab" or statuses == [204, 401] and saved == ""
    expect post_list(with_key(key), []).status() == 401
  })
}
