import keys
import tasks
import server/scenarios
import ./helpers {
  Entry, allow, classpath, column, database_keys, found, new_pipeline, post_list,
  with_permissive_policy, with_server,
}

with scenarios
with Keys, keys.KeyChecks = database_keys()

test "each posted dependency gets a choice, an explanation or a syntax error" {
  with_server(() => {
    ann = found("acme")
    _ = allow(ann, ["MIT", "Zlib"], [classpath])
    summary = post_list(new_pipeline(ann, "web"), [
      Entry("a", "1.0", "(Zlib OR GPL-2.0 WITH Classpath) AND (MIT OR GPL-2.0 WITH Classpath)"),
      Entry("b", "1.0", "Zlib AND (GPL-2.0 OR MIT WITH Classpath)"),
      Entry("c", "1.0", "MIT/Zlib"),
    ])

    expect ["allowed", "unsatisfiable", "invalid"].all(status => summary.int_at(status) == 1)
    page = ann.get("/findings")
    expect column(page, "status") == ["allowed", "unsatisfiable", "invalid"]
    expect page.json_at("items.0.chosen") == `[{"license":"GPL-2.0","exception":"Classpath"}]`
    expect page.json_at("items.0.is_smallest") == "true"
    expect page.json_at("items.1.alternatives")
      == `[{"alternative":"Zlib AND GPL-2.0","ruled_out_by":[{"license":"GPL-2.0"}]},`
        + `{"alternative":"Zlib AND MIT WITH Classpath",`
        + `"ruled_out_by":[{"license":"MIT","exception":"Classpath"}]}]`
    expect page.text_at("items.2.problem") == "line 1, column 4: expected AND or OR"
    expect ann.get("/findings/{page.int_at("items.1.id")}").body == page.json_at("items.1")
  })
}

test "a post replaces its own project's list, and an unchanged dependency keeps its id" {
  with_server(() => {
    ann = found("acme")
    (web, api) = (new_pipeline(ann, "web"), new_pipeline(ann, "api"))
    _ = post_list(api, [Entry("a", "1.0", "MIT")])
    _ = post_list(web, [
      Entry("a", "1.0", "MIT"),
      Entry("b", "1.0", "MIT"),
      Entry("c", "1.0", "MIT"),
    ])
    before = column(web.get("/pipeline/findings"), "id")
    _ = post_list(web, [
      Entry("a", "1.0", "MIT"),
      Entry("b", "1.0", "ISC"),
      Entry("a", "1.0", "MIT"),
      Entry("a", "1.0", "Zlib"),
    ])
    after = web.get("/pipeline/findings")
    expect column(after, "expression") == ["MIT", "ISC", "Zlib"]
    expect column(after, "id").filter(id => before.has(id)) == [copy before[0]]
    expect post_list(web, []).int_at("unsatisfiable") == 0
    expect column(ann.get("/findings"), "project") == ["api"]
  })
}

test "a package with no license is recorded, and a malformed list changes nothing" {
  with_server(() => {
    web = new_pipeline(found("acme"), "web")
    unlicensed = `{"dependencies":[{"package":"a","version":"1","expression":null}]}`
    expect web.post("/pipeline/dependencies", unlicensed).int_at("invalid") == 1
    expect post_list(web, [Entry("b", "1.0", "MIT"), Entry("", "1.0", "MIT")]).status() == 400
    expect post_list(web, [Entry("b", "1.0", "MIT"), Entry("c", "1.0", "M".repeat(8_193))]).status()
      == 400
    expect post_list(web, [Entry("b", "1.0", "MIT"), Entry("c\u{0}", "1.0", "MIT")]).status() == 400
    expect column(web.get("/pipeline/findings"), "package") == ["a"]
  })
}

test "a NUL makes an expression invalid, and is refused by name in a package or a version" {
  with_server(() => {
    ann = found("acme")
    _ = allow(ann, ["MIT"])
    web = new_pipeline(ann, "web")
    a = Entry("a", "1.0", "MIT")
    b = Entry("b", "1.0", "MIT\u{0}")
    expect post_list(web, [a, b]).status() == 200
    page = ann.get("/findings")
    expect column(page, "status") == ["allowed", "invalid"]
    expect page.text_at("items.1.expression") == "MIT\u{fffd}"
    expect post_list(web, [a, b]).status() == 200

    for (field, entry) in [
      ("package", Entry("b\u{0}", "1.0", "MIT")),
      ("version", Entry("b", "1\u{0}", "MIT")),
    ] {
      refusal = post_list(web, [a, entry])
      expect refusal.status() == 400 and refusal.text_at("field") == "dependencies[1].{field}"
    }

    expect ann.get("/findings").body == page.body
  })
}

test "whatever characters an entry has, its list is saved whole, or refused with the field's name" {
  set_time_limit(2m)
  with_server(() => {
    web = new_pipeline(found("acme"), "web")
    plain = Entry("a", "1.0", "MIT")
    var chars = "\u{80}\u{2028}\u{feff}\u{fffd}\u{ffff}\u{10ffff}"
    for byte in 0..128 { chars.push_char(Char(u8(byte))) }
    for (field, limit) in [("package", 1_024), ("version", 256), ("expression", 8_192)] {
      // These are either side of the limit, whether a NUL counts for one byte or three.
      longest = List.filled_by(4, spare => "\u{0}" + "x".repeat(limit - spare))
      for text in chars.char_list().map(char => "{char}x{char}") + longest {
        shown = if field == "expression" { text.replace("\u{0}", "\u{fffd}") } else { copy text }
        reply = post_list(web, [
          plain,
          match field {
            "package" => Entry { ..copy plain, package: text }
            "version" => Entry { ..copy plain, version: text }
            else => Entry { ..copy plain, expression: text }
          },
        ])

        if shown.size > limit or shown.contains("\u{0}") {
          expect reply.status() == 400 and reply.text_at("field") == "dependencies[1].{field}"
        } else {
          expect reply.status() == 200
          expect column(web.get("/pipeline/findings"), field)[1..] == [shown]
        }
      }
    }

    expect post_list(web, [Entry("a", "1.0", "\u{0}"), Entry("a", "1.0", "\u{fffd}")])
        .int_at("invalid")
      == 1
  })
}

test "two lists posted at once aren't mixed" {
  with_server(() => {
    web = new_pipeline(found("acme"), "web")
    statuses = tasks.map_index(
      2,
      i => post_list(web, [Entry("a{i}", "1.0", "MIT"), Entry("b{i}", "1.0", "MIT")]).status(),
    )
    expect statuses == [200, 200]
    packages = column(web.get("/pipeline/findings"), "package")
    expect packages == ["a0", "b0"] or packages == ["a1", "b1"]
  })
}

test "a post replaces the list even if it repeats an idempotency key" {
  with_server(() => {
    (ann, web) = with_permissive_policy()
    repeating = web.with_header("idempotency-key", "build-1")
    replies = ["MIT", "ISC", "MIT"].map(text => post_list(repeating, [Entry("a", "1", text)]))
    expect replies.map(reply => reply.int_at("noncompliant")) == [0, 1, 0]
    expect column(ann.get("/findings"), "expression") == ["MIT"]
  })
}
