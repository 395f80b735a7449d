import keys
import server/scenarios { TestClient }
import ./helpers {
  Entry, cells, column, database_keys, listed, new_pipeline, override, post_list, sheet_rows,
  totals, with_permissive_policy, with_server,
}

with scenarios
with Keys, keys.KeyChecks = database_keys()

fn first_id(pipeline: TestClient) -> Text {
  pipeline.get("/pipeline/findings").text_at("items.0.id")
}

fn history(client: TestClient) -> List<Override> {
  json.decode<Page<Override>>(client.get("/overrides").body).items
}

test "a rejection covers its package and version in its project, whatever their expression" {
  with_server(() => {
    (ann, web) = with_permissive_policy()
    api = new_pipeline(ann, "api")
    _ = (post_list(web, [Entry("p", "1", "MIT")]), post_list(api, [Entry("p", "1", "MIT")]))
    expect override(ann, first_id(web), "rejected", "It's abandoned.").status() == 201
    for expression in ["mit", "(MIT)", "MIT ", "MIT OR Zlib"] {
      expect totals(post_list(web, [Entry("p", "1", expression)])) == [1, 0, 0, 1]
      [other, rejected] = listed(ann) else panic("there are two")
      expect other.is_compliant and not rejected.is_compliant
      expect rejected.override == some(:rejected)
      expect rejected.override_reason == some("It's abandoned.")
      headings = ["Project", "Compliant", "Override", "Override reason"]
      expect sheet_rows(ann).map(row => cells(row, headings).join("|"))
        == ["api|yes||", "web|no|rejected|It's abandoned."]
      expect listed(ann, "filter={`override = "rejected"`.percent_encode()}") == [rejected]
    }

    expect totals(post_list(web, [
      Entry("p", "2", "MIT"),
      Entry("P", "1", "MIT"),
      Entry("p1", "", "MIT"),
    ])) == [3, 0, 0, 0]

    _ = post_list(web, [Entry("p", "1", "mit")])
    expect ann.delete("/findings/{first_id(web)}/override").status() == 204
    expect column(web.get("/pipeline/findings"), "is_compliant") == ["true"]
    expect totals(post_list(web, [Entry("p", "1", "MIT")])) == [1, 0, 0, 0]
    [withdrawn] = history(ann) else panic("there's one")
    expect withdrawn.expression == "MIT" and withdrawn.ended_by == some("ann")
  })
}

test "a rejection beats an acceptance, and a new acceptance ends it but covers only its own text" {
  with_server(() => {
    (ann, web) = with_permissive_policy()
    _ = post_list(web, [Entry("s", "1", "SSPL-1.0")])
    expect override(ann, first_id(web), "accepted").status() == 201
    expect totals(post_list(web, [Entry("s", "1", "sspl-1.0")])) == [0, 1, 0, 1]
    expect listed(ann)[0].override is none

    expect override(ann, first_id(web), "rejected").status() == 201
    expect totals(post_list(web, [Entry("s", "1", "SSPL-1.0")])) == [0, 1, 0, 1]
    expect listed(ann)[0].override == some(:rejected)

    expect override(ann, first_id(web), "accepted").status() == 201
    expect listed(ann)[0].is_compliant
    expect totals(post_list(web, [Entry("s", "1", "sspl-1.0")])) == [0, 1, 0, 1]
    expect listed(ann)[0].override is none
    expect history(ann).map(each => each.ended_at is none) == [true, false, false]
  })
}
