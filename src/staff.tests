import keys
import tasks
import server/scenarios { move_clock }
import ./helpers {
  accept_invitation, database_keys, found, hire, send_invitation, staff_path, try_login,
  with_server,
}

with scenarios
with Keys, keys.KeyChecks = database_keys()

test "an invitation works once, and can't open an account that's in use" {
  with_server(() => {
    ann = found("acme")
    (first, second) = (send_invitation(ann, "bo", "admin"), send_invitation(ann, "bo", "reviewer"))
    expect accept_invitation(first).status() == 403
    expect accept_invitation(second).status() == 204 and accept_invitation(second).status() == 403
    expect send_invitation(ann, "bo", "viewer").status() == 409
    expect ann.get("/staff").text_at("items.1.role") == "reviewer"
  })
}

test "an invitation lasts a week" {
  with_server(() => {
    ann = found("acme")
    (bo, cy) = (send_invitation(ann, "bo", "viewer"), send_invitation(ann, "cy", "viewer"))
    move_clock(24h * 6)
    expect accept_invitation(bo).status() == 204 and try_login("acme", "bo").status() == 200
    move_clock(24h * 2)
    expect accept_invitation(cy).status() == 403 and try_login("acme", "cy").status() == 401
  })
}

test "an invitation ends when its admin is demoted or removed, and another admin can renew it" {
  with_server(() => {
    ann = found("acme")
    bo = hire(ann, "bo", "admin")
    invitation = send_invitation(bo, "cy", "admin")
    expect ann.put(staff_path(bo), `{"role":"reviewer"}`).status() == 204
    expect accept_invitation(invitation).status() == 403
    expect ann.delete(staff_path(bo)).status() == 204
    expect accept_invitation(invitation).status() == 403 and try_login("acme", "cy").status() == 401
    expect accept_invitation(send_invitation(ann, "cy", "viewer")).status() == 204
  })
}

test "only an admin manages staff, and only their own organization's" {
  with_server(() => {
    (ann, eve) = (found("acme"), found("globex", "eve"))
    bo = hire(ann, "bo", "reviewer")
    expect send_invitation(bo, "cy", "viewer").status() == 403
    expect bo.put(staff_path(bo), `{"role":"admin"}`).status() == 403
    expect eve.delete(staff_path(bo)).status() == 404
    expect ann.put(staff_path(bo), `{"role":"viewer"}`).status() == 204
    expect bo.get("/me").text_at("role") == "viewer"
    expect ann.delete(staff_path(bo)).status() == 204
    expect bo.get("/me").status() == 401 and try_login("acme", "bo").status() == 401
  })
}

test "an organization keeps an admin, even if two demote each other at once" {
  with_server(() => {
    ann = found("acme")
    expect ann.delete(staff_path(ann)).status() == 409
    admins = [copy ann, hire(ann, "bo", "admin")]
    paths = admins.map(admin => staff_path(admin))
    statuses = tasks.map_index(2, i => admins[i].put(paths[1 - i], `{"role":"viewer"}`).status())
    expect statuses.sorted() == [204, 403]
  })
}
