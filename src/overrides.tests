import keys
import tasks
import server/scenarios { TestClient, wait }
import ./assessment { Status }
import ./helpers {
  Entry, agpl, allow, cells, column, conclude, database_keys, end_conclusion, found, hire, judged,
  listed, new_pipeline, override, post_list, sheet_rows, staff_path, totals, web_list,
  with_badly_declared, with_permissive_policy, with_server,
}
import ./findings

with scenarios
with Keys, keys.KeyChecks = database_keys()

fn first_id(pipeline: TestClient) -> Text {
  pipeline.get("/pipeline/findings").text_at("items.0.id")
}

fn history(client: TestClient) -> List<Override> {
  json.decode<Page<Override>>(client.get("/overrides").body).items
}

// Each finding's override, and whether it's compliant.
fn compliance(client: TestClient) -> List<(Decision?, Bool)> {
  listed(client).map(each => (each.override, each.is_compliant))
}

// ## Recording them

test "an override decides compliance, but leaves the status, and outlasts a re-check" {
  with_server(() => {
    ann = found("acme")
    (bo, web) = (hire(ann, "bo", "reviewer"), new_pipeline(ann, "web"))
    _ = allow(ann, ["MIT"])
    list: List<Entry> = [
      Entry("a", "1.0", "GPL"),
      Entry("b", "1.0", "MIT"),
      Entry("c", "1.0", "GPL"),
      Entry("d", "1.0", "MIT"),
    ]
    expect post_list(web, list).int_at("noncompliant") == 2
    ids = column(bo.get("/findings"), "id")
    expect override(bo, ids[0], "accepted").status() == 201
    expect post_list(web, list).int_at("noncompliant") == 1
    expect override(bo, ids[1], "rejected").status() == 201
    _ = allow(ann, ["MIT", "ISC"])
    wait(5s)
    page = bo.get("/findings")
    expect column(page, "status") == ["unsatisfiable", "allowed", "unsatisfiable", "allowed"]
    expect column(page, "is_compliant") == ["true", "false", "false", "true"]
    expect page.text_at("items.0.override_reason") == "Counsel agreed."
    expect page.text_at("items.0.overridden_by") == "bo"
  })
}

test "an override needs a reviewer and a reason" {
  with_server(() => {
    ann = found("acme")
    web = new_pipeline(ann, "web")
    _ = post_list(web, [Entry("a", "1.0", "GPL")])
    id = ann.get("/findings").text_at("items.0.id")
    expect override(hire(ann, "cy", "viewer"), id, "accepted").status() == 403
    expect override(web, id, "accepted").status() == 401
    for blank in ["", " \n", "\u{a0}"] {
      expect override(ann, id, "accepted", blank).status() == 400
    }

    expect ann.get("/overrides").int_at("items.size") == 0
  })
}

test "the history keeps an override that's replaced or withdrawn, after its subject and reviewer go" {
  with_server(() => {
    ann = found("acme")
    (bo, web) = (hire(ann, "bo", "reviewer"), new_pipeline(ann, "web"))
    _ = post_list(web, [Entry("a", "1.0", "GPL")])
    id = ann.get("/findings").text_at("items.0.id")
    statuses = tasks.map_index(2, i => override(bo, id, "accepted", "reason {i}").status())
    expect statuses == [201, 201] and ann.get("/findings").int_at("items.size") == 1
    expect ann.delete("/findings/{id}/override").status() == 204
    expect ann.delete("/findings/{id}/override").status() == 404
    expect post_list(web, [Entry("a", "1.0", "GPL")]).int_at("noncompliant") == 1

    _ = post_list(web, [])
    expect ann.delete(staff_path(bo)).status() == 204
    history = ann.get("/overrides")
    expect column(history, "reason").sorted() == ["reason 0", "reason 1"]
    expect column(history, "reviewer") == ["bo", "bo"]
      and column(history, "ended_by") == ["ann", "bo"]
  })
}

// ## What they cover

test "an acceptance covers only the project, version and expression that its reviewer saw" {
  with_server(() => {
    ann = found("acme")
    (web, api) = (new_pipeline(ann, "web"), new_pipeline(ann, "api"))
    _ = post_list(web, [Entry("a", "1.0", "GPL")])
    seen = ann.get("/findings").text_at("items.0.id")
    _ = override(ann, seen, "accepted")
    expect post_list(api, [Entry("a", "1.0", "GPL")]).int_at("noncompliant") == 1
    expect post_list(web, [Entry("a", "2.0", "GPL")]).int_at("noncompliant") == 1
    expect post_list(web, [Entry("a", "1.0", "SSPL")]).int_at("noncompliant") == 1
    expect override(ann, seen, "accepted").status() == 404

    // It applies again if the same dependency comes back.
    expect post_list(web, [Entry("a", "1.0", "GPL")]).int_at("noncompliant") == 0
  })
}

// The database works out each override's fingerprint again, so it has to write JSON as we do.
test "a dependency can be overridden whatever characters it has, and its neighbor isn't" {
  with_server(() => {
    ann = found("acme")
    var odd = "\u{2028}\u{2029}\u{feff}\u{ffff}\u{1f600}\u{10ffff}"
    for byte in 1..=255 { odd.push_char(Char(u8(byte))) }
    list: List<Entry> = [Entry(odd, "", odd), Entry("a", "11.0", "GPL"), Entry("a1", "1.0", "GPL")]

    _ = post_list(new_pipeline(ann, "web"), list)
    for id in column(ann.get("/findings"), "id")[..2] {
      expect override(ann, id, "accepted").status() == 201
    }

    expect column(ann.get("/findings"), "is_compliant") == ["true", "true", "false"]
  })
}

test "a rejection covers its package and version in its project, whatever their expression" {
  with_server(() => {
    (ann, web) = with_permissive_policy()
    api = new_pipeline(ann, "api")
    _ = (post_list(web, [Entry("p", "1", "MIT")]), post_list(api, [Entry("p", "1", "MIT")]))
    expect override(ann, first_id(web), "rejected", "It's abandoned.").status() == 201
    for expression in ["mit", "(MIT)", "MIT ", "MIT OR Zlib"] {
      expect totals(post_list(web, [Entry("p", "1", expression)])) == [1, 0, 0, 1]
      [other, rejected] = listed(ann) else panic("there are two")
      expect other.is_compliant and not rejected.is_compliant
      expect rejected.override == some(:rejected)
      expect rejected.override_reason == some("It's abandoned.")
      headings = ["Project", "Compliant", "Override", "Override reason"]
      expect sheet_rows(ann).map(row => cells(row, headings).join("|"))
        == ["api|yes||", "web|no|rejected|It's abandoned."]
      expect listed(ann, "filter={`override = "rejected"`.percent_encode()}") == [rejected]
    }

    expect totals(post_list(web, [
      Entry("p", "2", "MIT"),
      Entry("P", "1", "MIT"),
      Entry("p1", "", "MIT"),
    ])) == [3, 0, 0, 0]

    _ = post_list(web, [Entry("p", "1", "mit")])
    expect ann.delete("/findings/{first_id(web)}/override").status() == 204
    expect column(web.get("/pipeline/findings"), "is_compliant") == ["true"]
    expect totals(post_list(web, [Entry("p", "1", "MIT")])) == [1, 0, 0, 0]
    [withdrawn] = history(ann) else panic("there's one")
    expect withdrawn.expression == "MIT" and withdrawn.ended_by == some("ann")
  })
}

test "a rejection beats an acceptance, and a new acceptance ends it but covers only its own text" {
  with_server(() => {
    (ann, web) = with_permissive_policy()
    _ = post_list(web, [Entry("s", "1", "SSPL-1.0")])
    expect override(ann, first_id(web), "accepted").status() == 201
    expect totals(post_list(web, [Entry("s", "1", "sspl-1.0")])) == [0, 1, 0, 1]
    expect listed(ann)[0].override is none

    expect override(ann, first_id(web), "rejected").status() == 201
    expect totals(post_list(web, [Entry("s", "1", "SSPL-1.0")])) == [0, 1, 0, 1]
    expect listed(ann)[0].override == some(:rejected)

    expect override(ann, first_id(web), "accepted").status() == 201
    expect listed(ann)[0].is_compliant
    expect totals(post_list(web, [Entry("s", "1", "sspl-1.0")])) == [0, 1, 0, 1]
    expect listed(ann)[0].override is none
    expect history(ann).map(each => each.ended_at is none) == [true, false, false]
  })
}

test "of a version's two findings, both get its rejection, and each only its own acceptance" {
  with_server(() => {
    (ann, web) = with_permissive_policy()
    list: List<Entry> = [Entry("p", "1", "MIT"), Entry("p", "1", "GPL-2.0")]
    _ = post_list(web, list)
    [first, second] = column(ann.get("/findings"), "id") else panic("there are two")
    both_rejected: List<(Decision?, Bool)> = [(:rejected, false), (:rejected, false)]
    second_accepted: List<(Decision?, Bool)> = [(none, true), (:accepted, true)]

    _ = override(ann, first, "rejected")
    expect compliance(ann) == both_rejected and post_list(web, list).int_at("noncompliant") == 2
    _ = override(ann, second, "accepted")
    expect compliance(ann) == second_accepted
    _ = override(ann, first, "rejected")
    expect compliance(ann) == both_rejected
    expect ann.delete("/findings/{first}/override").status() == 204
    expect compliance(ann) == second_accepted
  })
}

// ## When a finding has a conclusion

// b's status, its override and whether it's compliant.
fn standing(client: TestClient) -> (Status, Decision?, Bool) {
  b = listed(client)[2]
  expect (b.override_reason is none) == (b.override is none)
  (b.status, b.override, b.is_compliant)
}

// Whether each override has ended, newest first.
fn ended_overrides(client: TestClient) -> List<Bool> {
  page = client.get("/overrides")
  List.filled_by(page.int_at("items.size"), at => page.json_at("items.{at}").contains("ended_at"))
}

test "a conclusion sets an acceptance aside, and it applies again once the conclusion ends" {
  with_server(() => {
    (ann, web) = with_badly_declared()
    b = "{listed(ann)[2].id}"
    expect override(ann, b, "accepted").status() == 201
    recorded = conclude(ann, "b", "", agpl)
    expect standing(ann) == (:unsatisfiable, none, false)
    expect totals(post_list(web, web_list)) == [1, 1, 2, 3]

    expect override(ann, b, "accepted").status() == 409
    for other in ["", "agpl-3.0-only", "AGPL-3.0-only "] {
      expect override(ann, b, "accepted", concluded: other).status() == 409
    }

    expect ended_overrides(ann) == [false]
    expect end_conclusion(ann, recorded) == 204
    expect standing(ann) == (:invalid, some(:accepted), true)
    expect override(ann, b, "accepted", concluded: "").status() == 409
  })
}

test "an acceptance of a concluded finding applies just while it has that expression" {
  with_server(() => {
    (ann, web) = with_badly_declared()
    b = "{listed(ann)[2].id}"
    _ = (override(ann, b, "accepted"), conclude(ann, "b", "", agpl))
    expect override(ann, b, "accepted", concluded: agpl).status() == 201
    expect standing(ann) == (:unsatisfiable, some(:accepted), true)
    expect totals(post_list(web, web_list)) == [1, 1, 2, 2]
    expect ended_overrides(ann) == [false, true]
    expect ann.get("/overrides").text_at("items.0.concluded") == agpl

    better = conclude(ann, "b", "", agpl, reason: "Its author confirmed it.")
    expect standing(ann) == (:unsatisfiable, some(:accepted), true)
    expect end_conclusion(ann, better) == 204 and standing(ann) == (:invalid, none, false)
    expect override(ann, b, "accepted", concluded: agpl).status() == 409

    _ = conclude(ann, "b", "", agpl.lower_ascii())
    expect standing(ann) == (:unsatisfiable, none, false)
    _ = conclude(ann, "b", "", agpl, "1.0")
    expect standing(ann) == (:unsatisfiable, some(:accepted), true)
  })
}

test "a conclusion doesn't lift a rejection, wherever it's shown, and a withdrawal does" {
  with_server(() => {
    ann = found("acme")
    _ = allow(ann, ["MIT", "Apache-2.0"])
    (web, api) = (new_pipeline(ann, "web"), new_pipeline(ann, "api"))
    _ = (post_list(web, [Entry("c", "1.0", "MIT")]), post_list(api, [Entry("c", "1.0", "MIT")]))
    id = listed(ann)[0].id
    expect override(ann, "{id}", "rejected", "It's abandoned.").status() == 201
    expect conclude(ann, "c", "MIT", "Apache-2.0").status() == 201

    expect judged(ann) == ["allowed Apache-2.0", "allowed Apache-2.0"]
    [rejected, other] = listed(ann) else panic("there are two")
    expect rejected.override == some(:rejected) and not rejected.is_compliant
    expect rejected.override_reason == some("It's abandoned.")
    expect other.override is none and other.is_compliant
    expect json.decode<findings.Finding>(ann.get("/findings/{id}").body) == rejected
    expect column(web.get("/pipeline/findings"), "is_compliant") == ["false"]
    headings = ["Project", "Compliant", "Chosen licenses", "Override", "Override reason"]
    expect sheet_rows(ann).map(row => cells(row, headings).join("|"))
      == ["api|yes|Apache-2.0||", "web|no|Apache-2.0|rejected|It's abandoned."]
    expect listed(ann, "filter={`override = "rejected"`.percent_encode()}") == [rejected]
    expect totals(post_list(web, [Entry("c", "1.0", "MIT")])) == [1, 0, 0, 1]
    expect totals(post_list(api, [Entry("c", "1.0", "MIT")])) == [1, 0, 0, 0]

    // It still covers only its own version, and applies again when that returns.
    expect totals(post_list(web, [Entry("c", "2.0", "MIT")])) == [1, 0, 0, 0]
    expect totals(post_list(web, [Entry("c", "1.0", "MIT")])) == [1, 0, 0, 1]

    expect ann.delete("/findings/{listed(ann)[1].id}/override").status() == 204
    expect listed(ann).map(each => each.is_compliant) == [true, true]
  })
}

test "a rejection has to name the concluded expression, and then lasts until it's replaced" {
  with_server(() => {
    (ann, _) = with_badly_declared()
    b = "{listed(ann)[2].id}"
    first = conclude(ann, "b", "", "MIT")
    expect override(ann, b, "rejected").status() == 409
    expect override(ann, b, "rejected", concluded: "MIT").status() == 201
    expect end_conclusion(ann, first) == 204 and standing(ann) == (:invalid, some(:rejected), false)

    _ = conclude(ann, "b", "", "MIT")
    last = conclude(ann, "b", "", "Apache-2.0")
    expect standing(ann) == (:allowed, some(:rejected), false)
    expect override(ann, b, "rejected", concluded: "MIT").status() == 409
    expect override(ann, b, "accepted", concluded: "Apache-2.0").status() == 201
    expect standing(ann) == (:allowed, some(:accepted), true)
    expect end_conclusion(ann, last) == 204 and standing(ann) == (:invalid, none, false)
  })
}

test "a rejection that races a conclusion is either refused or applies" {
  with_server(() => {
    (ann, _) = with_badly_declared()
    c = "{listed(ann)[3].id}"
    rejecting = each(0, 1)
    statuses = tasks.map_index(2, i => if i == rejecting {
      override(ann, c, "rejected").status()
    } else {
      conclude(ann, "c", "MIT", "Apache-2.0").status()
    })

    expect judged(ann)[3] == "allowed Apache-2.0"
    expect statuses[rejecting] == if listed(ann)[3].is_compliant { 409 } else { 201 }
  })
}

test "a withdrawal ends an override that's set aside" {
  with_server(() => {
    (ann, _) = with_badly_declared()
    b = "{listed(ann)[2].id}"
    _ = override(ann, b, "accepted")
    recorded = conclude(ann, "b", "", agpl)
    expect ann.delete("/findings/{b}/override").status() == 204
    expect end_conclusion(ann, recorded) == 204 and standing(ann) == (:invalid, none, false)
  })
}

test "an override has room for the longest reason and concluded expression, however they're escaped" {
  with_server(() => {
    (ann, _) = with_badly_declared()
    _ = conclude(ann, "b", "", "L".repeat(8_192))
    (reason, concluded) = (`\ud83d\ude00`.repeat(4_000), `\u004c`.repeat(8_192))
    body = `{"decision":"accepted","reason":"` + reason + `","concluded":"` + concluded + `"}`
    expect ann.post("/findings/{listed(ann)[2].id}/override", body).status() == 201
    expect standing(ann) == (:unsatisfiable, some(:accepted), true)
  })
}
