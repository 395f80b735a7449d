import keys
import server/scenarios { Reply, TestClient, wait }
import ./helpers {
  Entry, allow, classpath, column, conclude, database_keys, found, hire, is_refusal_of,
  new_pipeline, packages, post_list, sheet_rows, with_server,
}

with scenarios
with Keys, keys.KeyChecks = database_keys()

test "each edit of the policy is a version that can be read later" {
  with_server(() => {
    ann = found("acme")
    expect ann.get("/policy").body == `{"version":0,"licenses":[],"pairs":[],"avoid":[]}`
    expect allow(ann, ["MIT", "Zlib"], [classpath]).int_at("version") == 1
    expect allow(ann, ["ISC"]).int_at("version") == 2
    expect ann.get("/policy").json_at("licenses") == `["ISC"]`
    first = ann.get("/policy/1")
    expect first.text_at("pairs.0.exception") == "Classpath" and first.text_at("edited_by") == "ann"
    expect ann.get("/policy/3").status() == 404
  })
}

test "only an admin edits the policy, and each entry is one identifier" {
  with_server(() => {
    ann = found("acme")
    expect allow(hire(ann, "bo", "reviewer"), ["MIT"]).status() == 403
    for entry in ["", "MIT OR ISC", "GPL-2.0 WITH Classpath", "or", " MIT"] {
      expect allow(ann, [entry]).status() == 400
    }

    expect ann.get("/policy").int_at("version") == 0
  })
}

test "each version shows `avoid` as it was given, and it's empty if it's left out" {
  with_server(() => {
    ann = found("acme")
    given: List<Text> = ["gpl-3.0-only", "MPL-2.0", "GPL-3.0-only", "MPL-2.0", "NULL"]
    expect allow(ann, ["MIT"], avoid: given).json_at("avoid") == json.encode(given)
    expect ann.get("/policy").json_at("avoid") == json.encode(given)
    expect allow(ann, ["MIT"]).json_at("avoid") == "[]"
    expect ann.get("/policy").json_at("avoid") == "[]"
    expect [0, 1, 2].map(version => ann.get("/policy/{version}").json_at("avoid"))
      == ["[]", json.encode(given), "[]"]
  })
}

test "each entry of `avoid` is one identifier" {
  with_server(() => {
    ann = found("acme")
    entries: List<Text> = ["GPL 3", "MIT WITH X", "", "or", "L".repeat(257)]
    for entry in entries {
      expect is_refusal_of(allow(ann, ["MIT"], avoid: [entry]), "avoid")
    }

    expect ann.get("/policy").int_at("version") == 0
  })
}

// ## Avoided licenses

const copyleft: List<Text> = ["gpl-3.0-only", "MPL-2.0", "GPL-2.0-only"]

fn allow_copyleft(admin: TestClient, avoid: List<Text>?) -> Reply {
  pair = Pair { license: "GPL-2.0-only", exception: "Classpath-exception-2.0" }
  allow(admin, ["MIT", "Apache-2.0", "MPL-2.0", "GPL-3.0-only"], [pair], avoid)
}

// The chosen licenses of each finding, as its row in the sheet has them.
fn choices(client: TestClient) -> List<Text> {
  sheet_rows(client).map(row => copy row["Chosen licenses"])
}

test "a post chooses the fewest avoided licenses, and a filter still finds those passed over" {
  with_server(() => {
    ann = found("acme")
    expect allow_copyleft(ann, avoid: copyleft).status() == 200
    cases: List<(Text, Text, Text)> = [
      ("a", "GPL-3.0-only OR MIT", "MIT"),
      ("b", "GPL-2.0-only WITH Classpath-exception-2.0 OR MIT", "MIT"),
      ("c", "MPL-2.0 OR GPL-3.0-only OR Apache-2.0", "Apache-2.0"),
      ("d", "Apache-2.0 OR MIT", "Apache-2.0"),
      ("e", "(GPL-3.0-only OR MIT) AND (MPL-2.0 OR Apache-2.0)", "MIT, Apache-2.0"),
      ("f", "(GPL-3.0-only AND MPL-2.0) OR (MPL-2.0 AND MIT)", "MPL-2.0, MIT"),
      ("g", "(GPL-3.0-only OR MIT) AND (MIT OR GPL-3.0-only)", "MIT"),
    ]

    _ = post_list(new_pipeline(ann, "web"), cases.map(each => Entry(each.0, "1.0", each.1)))
    expect choices(ann) == cases.map(each => copy each.2)
    expect column(ann.get("/findings"), "is_smallest").all(is_smallest => is_smallest == "true")
    expect packages(ann, "license=GPL-3.0-only") == "acefg"
  })
}

test "avoiding a license doesn't forbid it or allow it" {
  with_server(() => {
    ann = found("acme")
    expect allow_copyleft(ann, avoid: copyleft).status() == 200
    _ = post_list(new_pipeline(ann, "web"), [
      Entry("a", "1.0", "GPL-3.0-only"),
      Entry("b", "1.0", "GPL-3.0-only OR ISC"),
      Entry("c", "1.0", "MPL-2.0 OR GPL-3.0-only"),
      Entry("d", "1.0", "GPL-2.0-only"),
    ])

    page = ann.get("/findings")
    expect column(page, "status") == ["allowed", "allowed", "allowed", "unsatisfiable"]
    expect column(page, "is_compliant") == ["true", "true", "true", "false"]
    expect choices(ann) == ["GPL-3.0-only", "GPL-3.0-only", "MPL-2.0", ""]
    expect page.json_at("items.3.alternatives.0.ruled_out_by") == `[{"license":"GPL-2.0-only"}]`
  })
}

test "changing `avoid` re-checks each finding, which keeps its id" {
  with_server(() => {
    ann = found("acme")
    expect allow_copyleft(ann, avoid: copyleft).status() == 200
    _ = post_list(new_pipeline(ann, "web"), [Entry("a", "1.0", "GPL-3.0-only OR MIT")])
    finding = "/findings/{ann.get("/findings").text_at("items.0.id")}"
    expect allow_copyleft(ann, avoid: none).json_at("avoid") == "[]"
    expect ann.get("/policy/1").json_at("avoid") == json.encode(copyleft)
    wait(5s)
    expect ann.get(finding).json_at("chosen") == `[{"license":"GPL-3.0-only"}]`

    expect allow_copyleft(ann, avoid: copyleft).status() == 200
    wait(5s)
    expect ann.get(finding).json_at("chosen") == `[{"license":"MIT"}]` and choices(ann) == ["MIT"]
  })
}

test "a concluded expression avoids them too, at once and in a later post" {
  with_server(() => {
    ann = found("acme")
    expect allow_copyleft(ann, avoid: copyleft).status() == 200
    _ = post_list(new_pipeline(ann, "web"), [Entry("d", "1.0", "Dual License")])
    expect conclude(ann, "d", "Dual License", "GPL-3.0-only OR MIT").status() == 201
    expect column(ann.get("/findings"), "status") == ["allowed"] and choices(ann) == ["MIT"]
    expect post_list(new_pipeline(ann, "api"), [Entry("d", "1.0", "Dual License")])
        .int_at("allowed")
      == 1
    expect choices(ann) == ["MIT", "MIT"]
  })
}
