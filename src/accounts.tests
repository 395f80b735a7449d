import keys
import server/scenarios { anonymous, as_user }
import server/test_db
import ./helpers { credentials, database_keys, found, password, try_login, with_server }

with scenarios
with Keys, keys.KeyChecks = database_keys()

test "an organization's name is taken only once, whatever its case" {
  with_server(() => {
    expect anonymous().post("/organizations", credentials("acme", "ann")).status() == 201
    expect anonymous().post("/organizations", credentials("ACME", "eve")).status() == 409
    expect anonymous().post("/organizations", credentials("globex", "ann")).status() == 201
    expect anonymous().post("/organizations", credentials("a@b", "ann")).status() == 400
    expect test_db.rows("select name from st_member").size == 2
  })
}

test "the refusal of an organization's name doesn't say who works there" {
  with_server(() => {
    _ = found("acme")
    staff = anonymous().post("/organizations", credentials("acme", "ann"))
    stranger = anonymous().post("/organizations", credentials("acme", "eve"))
    expect staff.status() == 409 and stranger.status() == 409 and staff.body == stranger.body
  })
}

test "staff sign in within their own organization" {
  with_server(() => {
    _ = found("acme")
    _ = anonymous().post("/organizations", credentials("globex", "ann", "the other ann's password"))
    expect try_login("globex", "ann").status() == 401
      and try_login("initech", "ann").status() == 401
    ann = as_user("ann").with_login(try_login("Acme", "Ann"))
    expect ann.get("/me").text_at("organization") == "acme"
    expect ann.post("/logout", "").status() == 204
    expect ann.get("/me").status() == 401
  })
}

test "a new password ends the old one and its sessions" {
  with_server(() => {
    ann = found("acme")
    change = json.object().put("old_password", password).put("new_password", "a newer password")
    expect ann.post("/password", change.finish()).status() == 200
    expect ann.get("/me").status() == 401 and try_login("acme", "ann").status() == 401
    expect try_login("acme", "ann", "a newer password").status() == 200
  })
}
