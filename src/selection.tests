import json
import keys
import random
import server/scenarios
import ./helpers {
  Entry, column, conclude, database_keys, found, new_pipeline, override, packages, passing, pick,
  post_list, with_findings, with_permissive_policy, with_server,
}

with scenarios
with Keys, keys.KeyChecks = database_keys()

test "findings are filtered by project, license and status" {
  with_server(() => {
    ann = with_findings()
    expect packages(ann, "project=api") == "de" and packages(ann, "project=other") == ""
    expect packages(ann, "license=GPL-2.0") == "abd" and packages(ann, "license=mit") == "a"
    expect packages(ann, "status=unsatisfiable") == "bc"
    expect packages(ann, "project=web&license=GPL-2.0&status=allowed") == "a"
    expect ann.get("/findings?status=alowed").status() == 400

    next = ann.get("/findings?license=GPL-2.0&limit=2").text_at("next")
    expect packages(ann, "license=GPL-2.0&after={next}") == "d"
  })
}

test "a license that no finding could mention is refused, and not answered with an empty sheet" {
  with_server(() => {
    ann = found("acme")
    _ = post_list(new_pipeline(ann, "web"), [
      Entry("a", "1.0", "GPL-2.0+"),
      Entry("b", "1.0", "GPL-2.0 WITH Classpath"),
    ])
    expect packages(ann, "license=GPL-2.0%2B") == "a"
    expect ann.get("/audit-sheet?license=GPL-2.0+").status() == 400  // A query's + is a space.
    expect ann.get("/audit-sheet?license=GPL-2.0%20WITH%20Classpath").status() == 400
  })
}

test "however a license in use is asked for, it's found or the request is refused" {
  with_server(() => {
    ann = found("acme")
    web = new_pipeline(ann, "web")
    plain: List<Text> = ["MIT", "GPL-2.0+", "DocumentRef-a:LicenseRef-b", "L".repeat(300)]
    for used in plain + ["MIT WITH X", "MIT OR ISC", "(MIT)"] {
      _ = post_list(web, [Entry("sought", "1.0", used)])
      for asked in [copy used, used.lower_ascii(), " {used}", "{used}\n", "'{used}'", "{used},X"] {
        escaped = asked.percent_encode()
        for query in [copy escaped, escaped.replace("%2B", "+")] {
          replies = [
            ann.get("/findings?license={query}"),
            ann.get("/audit-sheet?license={query}"),
            web.get("/pipeline/findings?license={query}"),
          ]

          may_refuse = not plain.has(asked) or query != escaped
          expect replies.all(reply => reply.contains("sought"))
            or may_refuse and replies.all(reply => reply.status() == 400)
        }
      }
    }
  })
}

test "a condition can combine fields" {
  with_server(() => {
    ann = with_findings()
    _ = override(ann, ann.get("/findings").text_at("items.1.id"), "accepted")
    expect passing(ann, `not is_compliant`) == "ce"
    expect passing(ann, `override = "accepted" or status = "invalid"`) == "be"
    expect passing(ann, `license.id starts_with "MIT" and not license.id in ("GPL-2.0")`) == "c"
    for bad in [`org = "x"`, `status = 3`, `status =`] {
      expect ann.get("/findings?filter={bad.percent_encode()}").status() == 400
    }
  })
}

test "`!=` finds whatever has another license, and `not` leaves a license out" {
  with_server(() => {
    (ann, web) = with_permissive_policy()
    _ = post_list(web, [
      Entry("g", "1", "GPL-2.0 AND MIT"),
      Entry("h", "1", "MIT"),
      Entry("i", "1", "GPL-2.0"),
      Entry("j", "1", "GPL-2.0 AND"),
    ])

    expect passing(ann, `license.id != "GPL-2.0"`) == "gh"
    expect passing(ann, `license.id not in ("GPL-2.0")`) == "gh"
    expect passing(ann, `not license.id = "GPL-2.0"`) == "hj"
  })
}

test "a license's case is ignored on either side of a condition, and no other field's is" {
  with_server(() => {
    ann = with_findings()
    expect passing(ann, `license.any("Mit" = id)`) == "a"
    expect passing(ann, `license.id in ("MIT-0", "Gpl-2.0")`) == "abcd"
    expect passing(ann, `license.id > "MIT"`) == "c"
    expect passing(ann, `license.any(^expression = "GPL-2.0")`) == "b"
    expect passing(ann, `expression = "gpl-2.0" or package in ("A")`) == ""
  })
}

test "a license's case is ignored when it's compared with another field" {
  with_server(() => {
    ann = with_findings()
    expect passing(ann, `license.id = expression`) == "bc"
    expect passing(ann, `license.any(^expression != id)`) == "ad"
  })
}

test "a condition can be as long and as deep as the language allows" {
  with_server(() => {
    ann = with_findings()
    expect passing(ann, "id=0 or ".repeat(499) + `package="b"`) == "b"
    expect passing(ann, "(id=0 or (id>0 and ".repeat(25) + `package="b"` + "))".repeat(25)) == "b"
    expect passing(ann, "not (id=0 or ".repeat(50) + `package="b"` + ")".repeat(50)) == "b"
    expect passing(ann, "(id=0 or ".repeat(100) + `package="b"` + ")".repeat(100)) == "b"
    expect passing(ann, "not ".repeat(100) + `package="b"`) == "b"
    mixed = "(id=0 or id>0 and ".repeat(24) + "not ".repeat(76) + `package="b"` + ")".repeat(24)
    expect passing(ann, mixed) == "b"
    licensed = "(license.id='x' or id>0 and ".repeat(22) + "license.id='MIT-0'" + ")".repeat(22)
    expect passing(ann, licensed) == "c"
  })
}

test "no filter takes a pipeline past its own project" {
  with_server(() => {
    docs = new_pipeline(with_findings(), "docs")
    _ = post_list(docs, [Entry("f", "1.0", "MIT")])
    condition = `project = "web" or license.id = "MIT"`.percent_encode()
    expect column(docs.get("/pipeline/findings?filter={condition}"), "package") == ["f"]
  })
}

// ## Drawn filters, against a model

// The fields and values of one kind, inside `depth` relations.
fn operands(kind: Int, depth: Int, ids: [Text]) -> (List<Text>, List<Text>) {
  up = "^".repeat(depth)
  (names, values): (List<Text>, List<Text>) = match kind {
    0 => (
      ["id"],
      ["{ids[1]}", "{ids[3]}", "{ids[1]}.0", "{ids[2]}.5", "-1", "99999999999999999999"],
    )
    1 => (["is_smallest", "is_stale", "is_compliant"], ["true", "false"])
    else => (
      ["project", "package", "version", "expression", "concluded", "status", "override"],
      [
        "", "b", "B", "web", "mit", "Mit", "gpl-2.0", "GPL-2.0", "accepted", "allowed", "%", "m_t%",
        "_", "%\\\\", "é",
      ].map(text => "'{text}'"),
    )
  }

  var fields = names.map(name => "{up}{name}")
  for level in 0..depth {
    if kind == 0 { fields.push("{"^".repeat(level)}finding_id") }
    if kind > 1 { fields.grow_by(3, "{"^".repeat(level)}id") }
  }

  (fields, values)
}

fn draw_condition(edit rng: random.Rng, room: Int, depth: Int, ids: [Text]) -> Text {
  kind = rng.below(5)
  (fields, values) = operands(kind, depth, ids)
  (left, right) = (pick(edit rng, fields + fields + values), pick(edit rng, fields + values))
  var comparisons: List<Text> = ["=", "!=", "<", "<=", ">", ">="]
  if kind > 1 { comparisons += ["contains", "starts_with", "like"] }
  match rng.below(if room > 0 { 12 } else { 6 }) {
    0 => "{left} = null"
    1 => "{left} in ({values.filter(_ => rng.below(3) == 0).join(", ")})"
    2..=5 => "{left} {pick(edit rng, comparisons)} {right}"
    6 => "not ({draw_condition(edit rng, room - 1, depth, ids)})"
    7 | 8 => {
      parts = List.filled_by(2, _ => draw_condition(edit rng, room - 1, depth, ids))
      "({parts.join(pick(edit rng, [" and ", " or "]))})"
    }
    else => "{"^".repeat(depth)}license.any({draw_condition(edit rng, room - 1, depth + 1, ids)})"
  }
}

// Joins many tests of a license, since those that are side by side may share a pass.
fn draw_license_tests(edit rng: random.Rng, room: Int) -> Text {
  sign = pick(edit rng, ["", "not "])
  if room == 0 or rng.below(4) == 0 {
    return sign + pick(edit rng, [
      "license.id = 'MIT'",
      "license.id != 'MIT'",
      "license.id starts_with 'gpl'",
      "license.id starts_with 'm_t'",
      "license.id like 'M_T-%'",
      "license.id < license.id",
      "license.any(^override = 'accepted')",
      "license.any()",
      "is_smallest",
      "false",
    ])
  }

  parts = List.filled_by(2 + rng.below(3), _ => draw_license_tests(edit rng, room - 1))
  "{sign}({parts.join(pick(edit rng, [" and ", " or "]))})"
}

fn value_in(finding: json.Node, name: Str) -> filters.Value {
  field = finding.at(name)
  if field.as_text() is some(text) { return :text(text) }
  if field.as_int() is some(number) { return :int(number) }
  if field.as_bool() is some(is_true) { :bool(is_true) } else { :null }
}

fn is_license(operand: filters.Operand, entered: [Text]) -> Bool {
  operand is :field(name) and name.text == "id" and name.levels_up < entered.size
}

fn folded_if(ignores_case: Bool, value: filters.Value) -> filters.Value {
  if ignores_case and value is :text(text) { :text(text.lower_ascii()) } else { copy value }
}

fn operand_in(finding: json.Node, operand: filters.Operand, entered: [Text]) -> filters.Value {
  match operand {
    :value(value) => copy value
    :field(name) => match (entered.get(name.levels_up), name.text) {
      (some(license), "id") => :text(license)
      (some(_), _) => value_in(finding, "id")
      (none, _) => value_in(finding, name.text)
    }
  }
}

// `entered` has the license of each relation that the filter is inside, innermost first. A
// comparison ignores case if it has a license on either side.
fn passes(filter: Filter, finding: json.Node, licenses: [Text], entered: List<Text>) -> Bool {
  filled_in: Filter = match filter {
    :all_of(parts) => return parts.all(part => passes(part, finding, licenses, entered))
    :any_of(parts) => return parts.any(part => passes(part, finding, licenses, entered))
    :none_of(parts) => return not parts.any(part => passes(part, finding, licenses, entered))
    :exists(_, inner) =>
      return licenses.any(license => passes(inner, finding, licenses, [copy license] + entered))
    :is_null(operand) => :is_null(:value(operand_in(finding, operand, entered)))
    :one_of(operand, values) => {
      ignores_case = is_license(operand, entered)
      :one_of(
        :value(folded_if(ignores_case, operand_in(finding, operand, entered))),
        values.map(value => folded_if(ignores_case, value)),
      )
    }
    :compare(left, comparison, right) => {
      ignores_case = is_license(left, entered) or is_license(right, entered)
      :compare(
        :value(folded_if(ignores_case, operand_in(finding, left, entered))),
        comparison,
        :value(folded_if(ignores_case, operand_in(finding, right, entered))),
      )
    }
  }

  filled_in.matches(Map()) else panic("each drawn condition has a meaning")
}

// Whether the operand could ever have that text, for the texts in `operands`.
fn can_be(operand: filters.Operand, value: filters.Value, entered: [Text]) -> Bool {
  (:field(name), :text(text)) = (operand, value) else return true
  if is_license(operand, entered) { return not ["", "%", "m_t%", "_", "%\\", "é"].has(text) }
  match name.text {
    "status" => text == "allowed"
    "override" => text == "accepted"
    else => true
  }
}

fn is_acceptable(filter: Filter, entered: List<Text> = []) -> Bool {
  match filter {
    :all_of(parts) | :any_of(parts) | :none_of(parts) =>
      parts.all(part => is_acceptable(part, entered))
    :exists(_, inner) => entered.size < 2 and is_acceptable(inner, entered + ["any license"])
    :compare(operand, :equal, :value(value)) if operand is :field(_) =>
      can_be(operand, value, entered)
    :compare(:value(value), :equal, operand) => can_be(operand, value, entered)
    :one_of(operand, values) => values.all(value => can_be(operand, value, entered))
    :compare(_, _, _) | :is_null(_) => true
  }
}

test "a drawn condition finds exactly the findings that it's true of, unless it has to be refused" {
  set_time_limit(2m)
  with_server(() => {
    ann = with_findings()
    ids = column(ann.get("/findings"), "id")
    _ = (override(ann, ids[1], "accepted"), override(ann, ids[3], "rejected"))
    _ = post_list(new_pipeline(found("globex"), "web"), [Entry("z", "1.0", "MIT OR GPL-2.0")])
    _ = post_list(new_pipeline(ann, "docs"), [Entry("f", "1.0", "GPL-2.0")])
    _ = conclude(ann, "f", "GPL-2.0", "Mit")
    page = json.parse(ann.get("/findings").body)
    licenses: List<List<Text>> = [
      ["MIT", "GPL-2.0"],
      ["GPL-2.0"],
      ["MIT-0"],
      ["gpl-2.0"],
      [],
      ["Mit"],
    ]

    var rng = random.new(1)
    var conditions = List<Text>(), acceptable = 0
    while acceptable < 500 {
      condition = draw_condition(edit rng, 3, 0, ids)
      if is_acceptable(filters.parse(condition)) { acceptable += 1 }
      conditions.push(condition)
    }

    // Few of those compare a license with any one thing, so these try each.
    (fields, values) = operands(2, 1, ids)
    for other in Set.of(fields + values) {
      conditions += [
        "license.any(id = {other})",
        "license.any({other} < id)",
        "license.any(id starts_with {other})",
      ]
    }

    conditions += List.filled_by(200, _ => draw_license_tests(edit rng, 2))
    for condition in conditions {
      if not is_acceptable(filters.parse(condition)) {
        status = ann.get("/findings?filter={condition.percent_encode()}").status()
        expect "{condition}: {status}" == "{condition}: 400"
        continue
      }

      var expected = ""
      for i, mentioned in licenses {
        finding = page.at("items").item(i)
        if passes(filters.parse(condition), finding, mentioned, []) {
          expected.add(finding.at("package").text())
        }
      }

      expect "{condition}: {passing(ann, condition)}" == "{condition}: {expected}"
    }
  })
}

// So a new field has to be added to `operands`, and is then compared with the model.
expect Set.of(filter_fields.Field.all.map(field => copy field.name))
  == Set.of([0, 1, 2].flat_map(kind => operands(kind, 0, ["1", "2", "3", "4"]).0))
