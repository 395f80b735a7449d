import keys
import tasks
import time
import server/scenarios { TestClient, wait }
import ./assessment { Status }
import ./expression { Term }
import ./findings { Finding }
import ./helpers {
  Entry, agpl, allow, cells, column, conclude, database_keys, end_conclusion, found, hire,
  insert_policy, is_refusal_of, judged, listed, new_pipeline, post_list, sheet_rows, staff_path,
  totals, web_list, with_badly_declared, with_permissive_policy, with_server,
}

with scenarios
with Keys, keys.KeyChecks = database_keys()

// ## Recording them

fn history(client: TestClient) -> List<Conclusion> {
  json.decode<Page<Conclusion>>(client.get("/conclusions").body).items
}

test "the history has each conclusion, newest first, and outlasts its reviewer" {
  with_server(() => {
    ann = found("acme")
    bo = hire(ann, "bo", "reviewer")
    first = conclude(bo, "a", "BSD", "BSD-3-Clause", "1.0", "It has three clauses.")
    expect first.status() == 201
    recorded = Conclusion {
      id: first.int_at("id"),
      package: "a",
      version: "1.0",
      declared: "BSD",
      concluded: "BSD-3-Clause",
      reason: "It has three clauses.",
      reviewer: "bo",
      reviewer_id: bo.get("/me").text_at("id"),
      recorded_at: time.parse(first.text_at("recorded_at")) else panic("it is a time"),
      ended_by: none,
      ended_at: none,
    }

    expect json.decode<Conclusion>(first.body) == recorded
    second = conclude(ann, "a", "BSD", "BSD-2-Clause", "1.0")
    expect end_conclusion(ann, first) == 404
    expect end_conclusion(bo, second) == 204 and end_conclusion(bo, second) == 404
    expect ann.delete(staff_path(bo)).status() == 204

    [newer, older] = history(hire(ann, "cy", "viewer")) else panic("there are two")
    expect older == Conclusion { ..recorded, ended_by: "ann", ended_at: newer.recorded_at }
    expect newer.ended_by == some("bo") and newer.ended_at is not none
  })
}

test "a new conclusion ends only one with its package and version, and a matching declared expression" {
  with_server(() => {
    ann = found("acme")
    subjects: List<(Text, Text?, Text)> = [
      ("a", none, "BSD"),
      ("a", "", "BSD"),
      ("a", "null", "BSD"),
      ("A", none, "BSD"),
      ("a", none, "bsd"),
      ("a", none, ""),
      ("a", none, "BSD License"),
    ]

    for (package, version, declared) in subjects + subjects[..2] {
      expect conclude(ann, package, declared, "MIT", version).status() == 201
    }

    expect history(ann).reversed().map(each => each.ended_at is not none)
      == [true, true, false, false, true, false, false, false, false]
  })
}

test "of several that are recorded at once for one package, just the last is current" {
  with_server(() => {
    ann = found("acme")
    expect tasks.map_index(3, i => conclude(ann, "a", "", "L{i}").status()) == [201, 201, 201]
    expect history(ann).map(each => each.ended_at is none) == [true, false, false]
  })
}

test "a conclusion needs a reviewer, a readable expression, a reason and what was declared" {
  with_server(() => {
    ann = found("acme")
    unreadable = conclude(ann, "a", "", "MIT/Apache-2.0")
    expect is_refusal_of(unreadable, "concluded")
    expect is_refusal_of(unreadable, "line 1, column 4: expected AND or OR")
    expect is_refusal_of(conclude(ann, "a", "", ""), "expected a license")
    expect is_refusal_of(conclude(ann, "a", "", "MIT", reason: " \n"), "reason")
    undeclared = `{"package":"a","concluded":"MIT","reason":"Read its LICENSE."}`
    expect is_refusal_of(ann.post("/conclusions", undeclared), "declared")
    expect conclude(ann, "a", "\u{0}", "MIT").status() == 400
    expect conclude(hire(ann, "cy", "viewer"), "a", "", "MIT").status() == 403
    expect history(ann).is_empty()
  })
}

test "a conclusion may be as large as a post's entry and an override's reason, and no larger" {
  with_server(() => {
    ann = found("acme")

    // Each of these characters takes six bytes in JSON.
    (package, version) = ("\u{1}".repeat(1_024), "\u{2}".repeat(256))
    (declared, reason) = ("\u{3}".repeat(8_192), "\u{4}".repeat(4_000))
    concluded = "L".repeat(8_192)
    expect conclude(ann, package, declared, concluded, version, reason).status() == 201
    expect is_refusal_of(conclude(ann, package + "x", "", "MIT"), "package")
    expect is_refusal_of(conclude(ann, "", "", "MIT"), "package")
    expect is_refusal_of(conclude(ann, "a", "", "MIT", version + "x"), "version")
    expect is_refusal_of(conclude(ann, "a", declared + "x", "MIT"), "declared")
    expect is_refusal_of(conclude(ann, "a", "", concluded + "x"), "concluded")
    expect is_refusal_of(conclude(ann, "a", "", "MIT", reason: reason + "x"), "reason")
  })
}

test "a viewer can't end a conclusion, and a key or another organization can't reach one" {
  with_server(() => {
    (ann, eve) = (found("acme"), found("globex", "eve"))
    (web, recorded) = (new_pipeline(ann, "web"), conclude(ann, "a", "", "MIT"))
    expect end_conclusion(hire(ann, "cy", "viewer"), recorded) == 403
    expect conclude(web, "a", "", "ISC").status() == 401 and end_conclusion(web, recorded) == 401
    expect web.get("/conclusions").status() == 401
    expect history(eve).is_empty() and end_conclusion(eve, recorded) == 404
    expect conclude(eve, "a", "", "ISC").status() == 201
    expect history(ann) == [json.decode<Conclusion>(recorded.body)]
  })
}

// ## What they cover

test "a conclusion covers stored and later dependencies in all of our projects, and no others" {
  with_server(() => {
    (ann, web) = with_badly_declared()
    eve = found("globex", "eve")
    _ = allow(eve, ["Apache-2.0"])
    others = new_pipeline(eve, "web")
    _ = post_list(others, [Entry("a", "1.0", "Apache 2.0")])

    before = listed(ann)
    recorded = json.decode<Conclusion>(conclude(ann, "a", "Apache 2.0", "Apache-2.0").body)
    after = listed(ann)
    covered = [0, 1, 4].map(at => Finding {
      ..copy before[at],
      status: :allowed,
      chosen: json.AsText([Term { license: "Apache-2.0" }]),
      is_smallest: true,
      problem: none,
      is_compliant: true,
      concluded: "Apache-2.0",
      conclusion_reason: "Read its LICENSE.",
      concluded_by: "ann",
      concluded_at: recorded.recorded_at,
    })

    expect [0, 1, 4].map(at => copy after[at]) == covered
    expect [2, 3, 5].all(at => after[at] == before[at]) and after[5].status == :unsatisfiable
    expect listed(ann, "license=Apache-2.0") == covered
    expect listed(ann, "filter={"concluded != null".percent_encode()}") == covered

    expect totals(
      post_list(web, web_list + [Entry("a", "2.1", "Apache 2.0"), Entry("a", "2.2", "apache 2.0")])
    ) == [5, 0, 1, 1]
    expect listed(ann)[6].concluded_at == some(recorded.recorded_at)
    expect totals(post_list(web, [
      Entry("A", "1.0", "Apache 2.0"),
      Entry("a", "1.0", "Apache  2.0"),
    ])) == [0, 0, 2, 2]
    expect totals(post_list(web, [Entry("a", "1.0", "Apache 2.0 ")])) == [1, 0, 0, 0]

    _ = post_list(others, [Entry("a", "1.0", "Apache 2.0"), Entry("a", "2.0", "Apache 2.0")])
    expect judged(eve) == ["invalid", "invalid"]
  })
}

test "a conclusion with a version beats one without, until it's ended" {
  with_server(() => {
    (ann, _) = with_badly_declared()
    before = listed(ann)
    first = conclude(ann, "a", "Apache 2.0", "GPL-3.0-only OR SSPL-1.0", "2.0")
    second = conclude(ann, "a", "Apache 2.0", "Apache-2.0")
    apache: Text = "allowed Apache-2.0"
    expect judged(ann)[..2] == [copy apache, "unsatisfiable GPL-3.0-only OR SSPL-1.0"]
    expect judged(ann)[4] == apache
    expect listed(ann)[1].alternatives.map(all => all.value.map(each => copy each.alternative))
      == some(["GPL-3.0-only", "SSPL-1.0"])

    expect end_conclusion(ann, first) == 204 and judged(ann)[1] == apache
    expect end_conclusion(ann, first) == 404
    expect end_conclusion(ann, second) == 204 and listed(ann) == before
    expect history(ann).map(each => each.id) == [second.int_at("id"), first.int_at("id")]
    expect history(ann).all(each => each.ended_by == some("ann") and each.ended_at is not none)
  })
}

test "a post picks the conclusion for a dependency's own version, even an empty one" {
  with_server(() => {
    ann = found("acme")
    _ = (conclude(ann, "a", "", "A", "1"), conclude(ann, "a", "", "B"))
    _ = conclude(ann, "a", "", "C", "")
    _ = post_list(new_pipeline(ann, "web"), [
      Entry("a", "1", none),
      Entry("a", "2", none),
      Entry("a", "", none),
    ])
    expect column(ann.get("/findings"), "concluded") == ["A", "B", "C"]
  })
}

test "a re-check, the license filter and the sheet go by the concluded expression" {
  with_server(() => {
    (ann, _) = with_badly_declared()
    first = conclude(ann, "c", "MIT", "MIT AND Zlib", "1.0")
    expect judged(ann)[3] == "unsatisfiable MIT AND Zlib"
    expect ann.get("/findings").json_at("items.3.alternatives.0.ruled_out_by")
      == `[{"license":"Zlib"}]`

    _ = allow(ann, ["MIT", "Apache-2.0", "Zlib"])
    wait(5s)
    expect ann.get("/findings").json_at("items.3.chosen")
      == `[{"license":"MIT"},{"license":"Zlib"}]`

    at = conclude(ann, "c", "MIT", "Zlib", "1.0").text_at("recorded_at")
    expect end_conclusion(ann, first) == 404
    expect judged(ann)[3] == "allowed Zlib" and listed(ann, "license=MIT").is_empty()

    [_, _, b, c] = sheet_rows(ann, "project=web") else panic("web has four findings")
    expect cells(c, ["License expression", "Chosen licenses"]) == ["MIT", "Zlib"]
    headings = ["Concluded license", "Conclusion reason", "Concluded by", "Concluded at"]
    expect cells(c, headings) == ["Zlib", "Read its LICENSE.", "ann", at]
    expect cells(b, headings) == ["", "", "", ""]
  })
}

test "a stale finding is judged under the latest policy as soon as its conclusion changes" {
  with_server(() => {
    (ann, web) = with_badly_declared()
    ended = conclude(ann, "c", "MIT", "Zlib")
    _ = conclude(ann, "a", "Apache 2.0", "Zlib")

    expect insert_policy(2, "Zlib") == "saved"
    _ = (conclude(ann, "b", "", "Zlib"), end_conclusion(ann, ended))
    expect judged(ann)[2..4] == ["allowed Zlib", "unsatisfiable"]
    expect listed(ann).map(each => each.is_stale) == [true, true, false, false, true, true]

    // A post brings the others up to date, and they keep their conclusion.
    expect totals(post_list(web, web_list)) == [3, 1, 0, 1]
    expect judged(ann)[..2] == ["allowed Zlib", "allowed Zlib"]
  })
}

test "whatever fails as conclusions race a post and an edit, a finding is judged by what it shows" {
  set_time_limit(5m)
  with_server(() => {
    ann = found("acme")
    (web, api) = (new_pipeline(ann, "web"), new_pipeline(ann, "api"))
    _ = post_list(api, [Entry("a", "1", none), Entry("a", "2", none)])
    first = conclude(ann, "a", "", "ISC", "1")
    simulate(() => {
      _ = tasks.map_index(4, i => match i {
        0 => conclude(ann, "a", "", "MIT")
        1 => post_list(web, [Entry("a", "1", none), Entry("a", "2", none)])
        2 => ann.delete("/conclusions/{first.text_at("id")}")
        else => allow(ann, ["MIT"])
      })

      wait(1s)
    })

    wait(2m)
    current = history(ann).filter(each => each.ended_at is none)
    is_mit_allowed = ann.get("/policy").int_at("version") > 0
    expect listed(ann).size >= 2
    for finding in listed(ann) {
      (concluded, status): (Text?, Status) = if finding.version == "1"
          and current.any(each => each.concluded == "ISC") {
        ("ISC", :unsatisfiable)
      } else if current.any(each => each.concluded == "MIT") {
        ("MIT", if is_mit_allowed { :allowed } else { :unsatisfiable })
      } else {
        (none, :invalid)
      }

      expect (finding.concluded, finding.status, finding.is_stale) == (concluded, status, false)
    }
  })
}

// ## Spellings

test "a conclusion covers other spellings of what was declared, and so does one that replaces it" {
  with_server(() => {
    (ann, web) = with_permissive_policy()
    first = conclude(ann, "c", "MIT", agpl)
    list: List<Entry> = [
      Entry("c", "1", "mit"),
      Entry("c", "2", "(MIT)"),
      Entry("c", "3", "MIT "),
      Entry("c", "4", "( (Mit) )"),
      Entry("c", "5", "MIT OR MIT"),
      Entry("C", "6", "MIT"),
    ]
    expect totals(post_list(web, list)) == [2, 4, 0, 4]
    expect listed(ann).map(each => Entry(each.package, each.version, each.expression)) == list
    expect judged(ann) == List.filled(4, "unsatisfiable {agpl}") + ["allowed", "allowed"]

    second = conclude(ann, "c", "(mit)", "Zlib")
    expect end_conclusion(ann, first) == 404
    expect history(ann).map(each => copy each.declared) == ["(mit)", "MIT"]
    expect column(ann.get("/findings"), "chosen.0.license")
      == ["Zlib", "Zlib", "Zlib", "Zlib", "MIT", "MIT"]

    expect end_conclusion(ann, second) == 204 and judged(ann).all(each => each == "allowed")
    expect column(ann.get("/findings"), "chosen.0.license")
      == ["mit", "MIT", "MIT", "Mit", "MIT", "MIT"]
  })
}

test "a conclusion with a version beats one without, however each is spelled" {
  with_server(() => {
    (ann, web) = with_permissive_policy()
    list: List<Entry> = [
      Entry("d", "1", "(mit or zlib)"),
      Entry("d", "2", "MIT OR Zlib"),
      Entry("d", "3", "Zlib OR MIT"),
    ]
    is_posted_first = each(false, true)
    if is_posted_first { _ = post_list(web, list) }
    _ = conclude(ann, "d", "MIT OR Zlib", agpl, "1")
    _ = conclude(ann, "d", "(mit or zlib)", "Apache-2.0")
    if not is_posted_first { _ = post_list(web, list) }
    expect judged(ann) == ["unsatisfiable {agpl}", "allowed Apache-2.0", "allowed"]
    expect sheet_rows(ann).map(row => copy row["Chosen licenses"]) == ["", "Apache-2.0", "Zlib"]
  })
}

// The texts in each list match one another, and none of another list's.
const spellings: List<List<Text>> = [
  ["MIT", "mit", " MIT ", "( (Mit) )", "(MIT", ")mIT("],
  ["MIT\t", "(mit\t)"],
  ["\nMIT"],
  ["MIT\u{a0}"],
  ["M\u{130}T"],
  ["[MIT]"],
  ["MIT OR Zlib", "(mit or ZLIB)"],
  ["MIT  OR Zlib"],
  ["Zlib OR MIT"],
  ["(MIT) OR (Zlib)", "mit) or (zlib"],
  ["(MIT OR Zlib) AND ISC"],
  ["MIT OR Zlib AND ISC"],
  ["É", "(É)"],
  ["é"],
  ["", " ", "()"],
]

test "a conclusion covers and ends exactly those that match it, and leaves no trace once it's ended" {
  set_time_limit(2m)
  with_server(() => {
    (ann, web) = with_permissive_policy()
    api = new_pipeline(ann, "api")
    texts = spellings.flat_map(alike => copy alike)
    list = texts.map(text => Entry("c", "1", text))
    _ = post_list(web, list)
    before = listed(ann)
    version: Str? = each(none, some("1"))
    for alike in spellings {
      for declared in alike {
        // Web's findings are stored before it's recorded, and api's after.
        recorded = conclude(ann, "c", declared, agpl, version)
        _ = post_list(api, list)
        expect listed(ann, "license={agpl}").map(each => copy each.expression) == alike + alike
        _ = post_list(api, [])
        expect end_conclusion(ann, recorded) == 204 and listed(ann) == before
      }
    }

    for declared in texts { _ = conclude(ann, "c", declared, agpl, version) }
    current = history(ann).reversed().filter(each => each.ended_at is none)
    expect current.map(each => copy each.declared)
      == spellings.map(alike => copy alike[alike.size - 1])
  })
}

test "a conclusion matches a posted NUL as U+FFFD, and can't have one in its package or version" {
  with_server(() => {
    (ann, web) = with_permissive_policy()
    _ = post_list(web, [Entry("b", "1", "MIT\u{0}")])
    recorded = conclude(ann, "b", "mit\u{fffd}", "Zlib")
    expect ann.get("/findings").json_at("items.0.chosen") == `[{"license":"Zlib"}]`

    for (field, refusal) in [
      ("package", conclude(ann, "b\u{0}", "mit\u{fffd}", "Zlib")),
      ("version", conclude(ann, "b", "mit\u{fffd}", "Zlib", version: "b\u{0}")),
    ] {
      expect refusal.status() == 400 and refusal.text_at("field") == field
    }

    expect history(ann).map(each => each.id) == [recorded.int_at("id")]
  })
}

test "ending a conclusion reaches thousands of spellings" {
  with_server(() => {
    (ann, web) = with_permissive_policy()
    recorded = conclude(ann, "c", "MIT", agpl)
    list =
      List.filled_by(2_500, i => Entry("c", "1", "{"(".repeat(i / 50)}MIT{")".repeat(i % 50)}"))
    expect totals(post_list(web, list)) == [0, 2_500, 0, 2_500]
    expect end_conclusion(ann, recorded) == 204
    expect listed(ann, "status=allowed").size == 50 and listed(ann, "license={agpl}").is_empty()
  })
}
