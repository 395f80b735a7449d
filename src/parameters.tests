import keys
import server/scenarios { TestClient, anonymous }
import ./helpers {
  add_filter, column, conclude, database_keys, is_refusal_of, override, packages, with_server,
  with_web_and_api,
}

with scenarios
with Keys, keys.KeyChecks = database_keys()

test "a parameter that a list or a sheet doesn't take is refused by name, after sign-in" {
  with_server(() => {
    (ann, web) = with_web_and_api()
    expect is_refusal_of(ann.get("/audit-sheet?projet=web"), "projet")
    expect is_refusal_of(ann.get("/findings?licence=MIT"), "licence")
    expect is_refusal_of(web.get("/pipeline/findings?statsu=invalid"), "statsu")
    expect is_refusal_of(ann.get("/overrides?project=web"), "project")
    expect is_refusal_of(ann.get("/audit-sheet?limit=1"), "limit")
    expect is_refusal_of(ann.get("/conclusions?package=a"), "package")
    for path in ["/findings", "/pipeline/findings", "/audit-sheet", "/overrides", "/conclusions"] {
      expect anonymous().get("{path}?licence=MIT").status() == 401
    }

    query = "project=web&license=MIT&limit=1"
    first = ann.get("/findings?{query}")
    expect column(first, "package") == ["a"]
    expect packages(ann, "{query}&after={first.text_at("next")}") == "c"
  })
}

test "an empty parameter of a list or a sheet is refused by name, and other routes ignore theirs" {
  with_server(() => {
    (ann, web) = with_web_and_api()
    expect is_refusal_of(ann.get("/audit-sheet?project="), "project")
    expect is_refusal_of(ann.get("/findings?status="), "status")
    expect is_refusal_of(web.get("/pipeline/findings?filter="), "filter")
    expect is_refusal_of(ann.get("/findings?project=web&project="), "project")
    expect ann.get("/projects?name=web").status() == 200
    expect ann.get("/projects?after=").status() == 200
  })
}

// Ways to get a name nearly right. The second of each pair is how it's written in a URL.
fn slips_of(name: Str) -> List<(Text, Text)> {
  slips: List<Text> = [
    name[..name.size - 1],
    "{name}s",
    name.upper_ascii(),
    "{name}[]",
    " {name}",
    "?{name}",
    "{name}=",
    "{name}&{name}",
    "{name}\u{0}",
    "{name}é",
    name.repeat(100),
  ]

  slips.map(slip => (copy slip, slip.percent_encode())) + [("{name} ", "{name}+")]
}

test "every parameter of a list or a sheet either narrows it or is refused by name" {
  set_time_limit(2m)
  with_server(() => {
    (ann, web) = with_web_and_api()
    for id in column(ann.get("/findings"), "id")[..2] { _ = override(ann, id, "accepted") }
    for package in ["y", "z"] { _ = conclude(ann, package, "", "MIT") }
    saved = add_filter(ann, "own", `package = "a"`).text_at("id")
    conditions: List<Text> = ["project", "license", "status", "filter"]
    routes: List<(TestClient, Text, List<Text>)> = [
      (copy ann, "/findings", conditions + ["filter_id", "limit", "after"]),
      (web, "/pipeline/findings", conditions + ["limit", "after"]),
      (copy ann, "/audit-sheet", conditions + ["filter_id"]),
      (copy ann, "/overrides", ["limit", "after"]),
      (ann, "/conclusions", ["limit", "after"]),
    ]

    for (client, path, taken) in routes {
      whole = client.get(path).body
      next = if taken.has("after") { client.get("{path}?limit=1").text_at("next") } else { "1" }
      narrowing: List<(Text, Text)> = [
        ("project", "api"),
        ("license", "ISC"),
        ("status", "allowed"),
        ("filter", "is_stale"),
        ("filter_id", copy saved),
        ("limit", "1"),
        ("after", next),
      ]

      for (name, value) in narrowing {
        if taken.has(name) {
          narrowed = client.get("{path}?{name}={value}")
          expect narrowed.status() == 200 and narrowed.body != whole
          escaped = "%{Int(name[0]).hex(2)}{name[1..]}"
          expect client.get("{path}?&{escaped}={value}&").body == narrowed.body
          for empty in ["{name}=", copy name, "&{escaped}=&"] {
            expect is_refusal_of(client.get("{path}?{empty}"), name)
          }
        }

        var wrong = slips_of(name)
        if not taken.has(name) { wrong.push((copy name, copy name)) }
        blank = "{taken[taken.size - 1]}="
        for (meant, sent) in wrong {
          for query in ["{sent}={value}&{blank}", "{blank}&{sent}"] {
            reply = client.get("{path}?{query}")
            expect reply.status() == 400 and reply.text_at("field") == meant
          }
        }
      }
    }
  })
}
