import keys
import server/scenarios
import server/test_db
import ./helpers {
  add_filter, column, database_keys, found, hire, is_refusal_of, packages, save_unchecked,
  staff_path, with_findings, with_server, with_web_and_api,
}

with scenarios
with Keys, keys.KeyChecks = database_keys()

test "a saved filter can be used, narrowed and deleted, but only by its owner" {
  with_server(() => {
    ann = with_findings()
    bo = hire(ann, "bo", "reviewer")
    id = add_filter(bo, "copyleft", `license.id contains "GPL"`).int_at("id")
    expect packages(bo, "filter_id={id}") == "abd"
      and packages(bo, "filter_id={id}&project=api") == "d"
    expect column(bo.get("/filters"), "name") == ["copyleft"]
    expect column(ann.get("/filters"), "name").is_empty()
    expect ann.get("/findings?filter_id={id}").status() == 404
    expect ann.delete("/filters/{id}").status() == 404
      and bo.delete("/filters/{id}").status() == 204
    expect bo.get("/findings?filter_id={id}").status() == 404
  })
}

test "a filter is saved only if it can be used, and goes when its owner does" {
  with_server(() => {
    ann = found("acme")
    bo = hire(ann, "bo", "reviewer")
    for bad in ["", `colour = "red"`, `status = 3`] {
      expect add_filter(bo, "bad", bad).status() == 400
    }

    expect add_filter(bo, "stale", "is_stale").status() == 201
    expect add_filter(bo, "stale", "is_stale").status() == 409
    expect ann.delete(staff_path(bo)).status() == 204
    expect test_db.rows("select id from saved_filter").is_empty()
  })
}

test "a mistyped filter that was saved earlier is refused when it's used, and can be deleted" {
  with_server(() => {
    cy = hire(with_web_and_api().0, "cy", "viewer")
    id = save_unchecked(cy, `status = "alowed"`)
    expect is_refusal_of(cy.get("/findings?filter_id={id}"), "alowed")
    expect is_refusal_of(cy.get("/audit-sheet?filter_id={id}"), "alowed")
    expect column(cy.get("/filters"), "filter") == [`status = "alowed"`]
    expect cy.delete("/filters/{id}").status() == 204
  })
}
