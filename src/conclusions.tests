import keys { FakeKeys }
import tasks
import time
import server/scenarios { TestClient }
import ./main {
  column, conclude, end_conclusion, found, hire, is_refusal_of, new_pipeline, staff_path,
  with_server,
}

with scenarios
with Keys, KeyChecks = FakeKeys.with_keys([("DATABASE_URL", "".bytes)])

// ## Recording them

fn history(client: TestClient) -> List<Conclusion> {
  json.decode<Page<Conclusion>>(client.get("/conclusions").body).items
}

test "the history has each conclusion, newest first, and outlasts its reviewer" {
  with_server(() => {
    ann = found("acme")
    bo = hire(ann, "bo", "reviewer")
    first = conclude(bo, "a", "BSD", "BSD-3-Clause", "1.0", "It has three clauses.")
    expect first.status() == 201
    recorded = Conclusion {
      id: first.int_at("id"),
      package: "a",
      version: "1.0",
      declared: "BSD",
      concluded: "BSD-3-Clause",
      reason: "It has three clauses.",
      reviewer: "bo",
      reviewer_id: bo.get("/me").text_at("id"),
      recorded_at: time.parse(first.text_at("recorded_at")) else panic("it is a time"),
      ended_by: none,
      ended_at: none,
    }

    expect json.decode<Conclusion>(first.body) == recorded
    second = conclude(ann, "a", "BSD", "BSD-2-Clause", "1.0")
    expect end_conclusion(ann, first) == 404
    expect end_conclusion(bo, second) == 204 and end_conclusion(bo, second) == 404
    expect ann.delete(staff_path(bo)).status() == 204

    [newer, older] = history(hire(ann, "cy", "viewer")) else panic("there are two")
    expect older == Conclusion { ..recorded, ended_by: "ann", ended_at: newer.recorded_at }
    expect newer.ended_by == some("bo") and newer.ended_at is not none
  })
}

test "a new conclusion ends only one with the same package, version and declared expression" {
  with_server(() => {
    ann = found("acme")
    subjects: List<(Text, Text?, Text)> = [
      ("a", none, "BSD"),
      ("a", "", "BSD"),
      ("a", "null", "BSD"),
      ("A", none, "BSD"),
      ("a", none, "bsd"),
      ("a", none, ""),
    ]

    for (package, version, declared) in subjects + subjects[..2] {
      expect conclude(ann, package, declared, "MIT", version).status() == 201
    }

    expect history(ann).reversed().map(each => each.ended_at is not none)
      == [true, true, false, false, false, false, false, false]
  })
}

test "of several that are recorded at once for one package, just the last is current" {
  with_server(() => {
    ann = found("acme")
    expect tasks.map_index(3, i => conclude(ann, "a", "", "L{i}").status()) == [201, 201, 201]
    expect history(ann).map(each => each.ended_at is none) == [true, false, false]
  })
}

test "a conclusion needs a reviewer, a readable expression, a reason and what was declared" {
  with_server(() => {
    ann = found("acme")
    unreadable = conclude(ann, "a", "", "MIT/Apache-2.0")
    expect is_refusal_of(unreadable, "concluded")
    expect is_refusal_of(unreadable, "line 1, column 4: expected AND or OR")
    expect is_refusal_of(conclude(ann, "a", "", ""), "expected a license")
    expect is_refusal_of(conclude(ann, "a", "", "MIT", reason: " \n"), "reason")
    undeclared = `{"package":"a","concluded":"MIT","reason":"Read its LICENSE."}`
    expect is_refusal_of(ann.post("/conclusions", undeclared), "declared")
    expect conclude(ann, "a", "\u{0}", "MIT").status() == 400
    expect conclude(hire(ann, "cy", "viewer"), "a", "", "MIT").status() == 403
    expect history(ann).is_empty()
  })
}

test "a conclusion may be as large as a post's entry and an override's reason, and no larger" {
  with_server(() => {
    ann = found("acme")

    // Each of these characters takes six bytes in JSON.
    (package, version) = ("\u{1}".repeat(1_024), "\u{2}".repeat(256))
    (declared, reason) = ("\u{3}".repeat(8_192), "\u{4}".repeat(4_000))
    concluded = "L".repeat(8_192)
    expect conclude(ann, package, declared, concluded, version, reason).status() == 201
    expect is_refusal_of(conclude(ann, package + "x", "", "MIT"), "package")
    expect is_refusal_of(conclude(ann, "", "", "MIT"), "package")
    expect is_refusal_of(conclude(ann, "a", "", "MIT", version + "x"), "version")
    expect is_refusal_of(conclude(ann, "a", declared + "x", "MIT"), "declared")
    expect is_refusal_of(conclude(ann, "a", "", concluded + "x"), "concluded")
    expect is_refusal_of(conclude(ann, "a", "", "MIT", reason: reason + "x"), "reason")
  })
}

test "a viewer can't end a conclusion, and a key or another organization can't reach one" {
  with_server(() => {
    (ann, eve) = (found("acme"), found("globex", "eve"))
    (web, recorded) = (new_pipeline(ann, "web"), conclude(ann, "a", "", "MIT"))
    expect end_conclusion(hire(ann, "cy", "viewer"), recorded) == 403
    expect conclude(web, "a", "", "ISC").status() == 401 and end_conclusion(web, recorded) == 401
    expect web.get("/conclusions").status() == 401
    expect history(eve).is_empty() and end_conclusion(eve, recorded) == 404
    expect conclude(eve, "a", "", "ISC").status() == 201
    expect history(ann) == [json.decode<Conclusion>(recorded.body)]
  })
}
