import keys
import server/scenarios { TestClient }
import ./helpers {
  add_filter, column, database_keys, is_refusal_of, packages, passing, save_unchecked,
  with_findings, with_server, with_web_and_api,
}

with scenarios
with Keys, keys.KeyChecks = database_keys()

test "any name can be compared with what's of its kind, and anything else gets 400" {
  set_time_limit(2m)
  with_server(() => {
    ann = with_findings()
    numbers: List<Text> = ["id", "license.finding_id", "3", "2.5", "1e400"]
    bools: List<Text> = ["is_smallest", "is_stale", "is_compliant", "true"]
    texts: List<Text> = [
      "project", "package", "version", "expression", "concluded", "status", "override",
      "license.id", "'x'",
    ]
    others: List<Text> = [
      "org",
      "licenses",
      "project_id",
      "finding_id",
      "license",
      "license.package",
      "^id",
      "$x",
      "2027-01-07",
      "2027-01-07T09:00:00Z",
      "1e999999",
      "'\u{0}'",
    ]

    for kind in [numbers, bools, texts] {
      for name in kind.filter(each => each[0].is_letter() and each != "true") {
        for other in numbers + bools + texts + others {
          for comparison in ["=", "<", "like"] {
            condition = "{name} {comparison} {other}"
            is_impossible = condition is "status = 'x'" | "override = 'x'"
            is_valid =
              kind.has(other) and (comparison != "like" or kind == texts) and not is_impossible
            status = ann.get("/findings?filter={condition.percent_encode()}").status()
            expect (condition[..], status) == (condition[..], if is_valid { 200 } else { 400 })
          }
        }
      }
    }
  })
}

// Gives the condition to each route that takes one.
fn expect_refused_everywhere(
  admin: TestClient,
  pipeline: TestClient,
  condition: Str,
  culprit: Str,
) {
  query = "filter={condition.percent_encode()}"
  expect is_refusal_of(admin.get("/findings?{query}"), culprit)
  expect is_refusal_of(admin.get("/audit-sheet?{query}"), culprit)
  expect is_refusal_of(pipeline.get("/pipeline/findings?{query}"), culprit)
  expect is_refusal_of(add_filter(admin, "refused", condition), culprit)
  expect column(admin.get("/filters"), "name").is_empty()
}

test "a filter that asks for a status, an override or a license that can't exist is refused" {
  with_server(() => {
    (ann, web) = with_web_and_api()
    for (condition, culprit) in [
      (`status = "Unsatisfiable"`, "Unsatisfiable"),
      (`"alowed" != status`, "alowed"),
      (`status in ("allowed", "invalld")`, "invalld"),
      (`not (override = "acepted")`, "acepted"),
      (`license.id = "MIT WITH X"`, "MIT WITH X"),
      (`license.any(id in ("MIT", "Apache 2.0"))`, "Apache 2.0"),
    ] {
      expect_refused_everywhere(ann, web, condition, culprit)
    }

    expect passing(ann, `status = "unsatisfiable"`) == "bd"
    expect passing(ann, `status starts_with "UNSAT"`) == "bd"
    expect passing(ann, `override = null`) == "abcde"
    expect passing(ann, `license.id = "GPL-2.0+"`) == ""
      and passing(ann, `package = "nothing"`) == ""
    expect packages(ann, "project=wbe") == ""
  })
}

// Ways to ask whether a field is a text.
fn equalities(field: Str, text: Str, possible: Str) -> List<Text> {
  [
    "{field} = '{text}'",
    "'{text}' = {field}",
    "{field} != '{text}'",
    "'{text}' != {field}",
    "{field} in ('{text}', '{possible}')",
    "{field} not in ('{possible}', '{text}')",
  ]
}

test "wherever a filter asks if a field is some text, it's refused exactly if the field can't be" {
  set_time_limit(2m)
  with_server(() => {
    (ann, _) = with_web_and_api()
    statuses: List<Text> = ["allowed", "unsatisfiable", "invalid"]
    decisions: List<Text> = ["accepted", "rejected"]
    identifiers = statuses + decisions + ["Allowed", "REJECTED", "GPL-2.0+", "L".repeat(300)]
    texts =
      identifiers + ["", "allowed ", "with", "MIT OR ISC", "GPL%", `"{value}"`, "é".repeat(900)]

    // Each has a place for a comparison, a name for a field there, and what that field can be.
    places: List<(Text, Text, List<Text>)> = [
      ("@", "status", copy statuses),
      ("true or not (@)", "status", copy statuses),
      ("license.any(^license.any(@))", "^^status", statuses),
      ("is_stale and (id = 0 or @)", "override", copy decisions),
      ("not license.any(false and @)", "^override", decisions),
      ("@", "license.id", copy identifiers),
      ("license.any(@)", "^license.id", copy identifiers),
      ("license.any(^license.any(@))", "^id", identifiers),
      ("project = 'x' or @", "expression", copy texts),
      ("@", "concluded", copy texts),
    ]

    for (place, field, possible) in places {
      ask = "/findings?filter="
      for text in texts {
        for equality in equalities(field, text, possible[0]) {
          reply = ann.get(ask + place.replace("@", equality).percent_encode())
          expect if possible.has(text) {
            reply.status() == 200
          } else {
            is_refusal_of(reply, "\"{text}\"")
          }
        }
      }

      for comparison in ["<", "<=", ">", ">=", "contains", "starts_with", "like", "not like"] {
        other = place.replace("@", "{field} {comparison} 'no such thing'")
        expect ann.get(ask + other.percent_encode()).status() == 200
      }
    }
  })
}

fn nested(depth: Int, innermost: Str) -> Text {
  List.filled_by(depth, level => "{"^".repeat(level)}license.any(").join("")
    + innermost
    + ")".repeat(depth)
}

test "one `license.any` may be inside another, and anything deeper is refused" {
  with_server(() => {
    (ann, web) = with_web_and_api()
    expect passing(ann, `license.any(^license.any(id != ^id))`) == "cd"
    expect passing(
      ann,
      `license.id = "mit" and license.id = "ISC" and license.any(id starts_with "i")`,
    ) == "c"

    limit = "at most 2 deep"
    for depth in [3, 8] {
      expect_refused_everywhere(ann, web, nested(depth, `id = "zz" or ^id = "zz"`), limit)
    }

    expect_refused_everywhere(ann, web, nested(2, `^^license.id = "MIT"`), limit)
    id = save_unchecked(ann, nested(3, ""))
    expect is_refusal_of(ann.get("/findings?filter_id={id}"), limit)
  })
}

test "a filter may have 50 `license.any` in all, whatever else its request has, and no more" {
  with_server(() => {
    (ann, web) = with_web_and_api()
    limit = "at most 50"
    parts: List<(Text, Int)> = [
      (`license.id = "ISC" or `, 1),
      (`license.id in ("x", "y") or `, 1),
      (`not license.id = "x" and `, 1),
      ("license.any() and ", 1),
      ("license.id <= license.id and ", 2),
      ("license.any(^license.any() and ^license.id != null) and ", 3),
    ]

    for (part, count) in parts {
      widest = part.repeat(48 / count) + `license.id = "MIT" and license.id = "ISC"`
      too_wide = "{widest} or license.id = 'ISC'"
      expect_refused_everywhere(ann, web, too_wide, limit)
      old = save_unchecked(ann, too_wide)
      expect is_refusal_of(ann.get("/findings?filter_id={old}"), limit)

      id = add_filter(ann, part, widest).int_at("id")
      found = packages(ann, "filter_id={id}&license=ISC&filter={widest.percent_encode()}")
      expect found == "c"
      for each in [old, id] { expect ann.delete("/filters/{each}").status() == 204 }
    }

    mit = List.filled(51, Text(`license.id = "MIT"`))
    expect passing(ann, mit[..50].join(" or ")) == "ace"
    expect_refused_everywhere(ann, web, mit.join(" or "), limit)
    others = List.filled_by(199, i => "'Other-{i}'").join(", ")
    expect passing(ann, "license.id in ('MIT', {others})") == "ace"
  })
}
