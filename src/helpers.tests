// What the tests share. A scene runs the real server beside an empty database, on a simulated
// network and clock.
import csv
import json { Json }
import keys { FakeKeys }
import random
import sql
import server/db { Page, Schema }
import server/scenarios { Reply, TestClient, anonymous, as_user }
import server/test_db
import ./database
import ./findings { Finding }
import ./main
import ./policy { Pair }

pub fn pick<T: Copy>(edit rng: random.Rng, choices: [T]) -> T {
  copy choices[rng.below(choices.size)]
}

// An expression that outruns the search, if A0 to A99 are allowed.
pub fn tangle() -> Text {
  List.filled_by(200, i => "(A{i % 100} OR A{(i * 37 + i / 100 + 11) % 100})").join(" AND ")
}

// ## The server and its database

// The test database accepts any client, so its password is empty.
pub fn database_keys() -> FakeKeys { FakeKeys.with_keys([("DATABASE_URL", "".bytes)]) }

pub fn with_server(scene: fn()) { test_db.run(main.main, database.Migrations.steps, scene) }

// Returns why the database refused the statement, or "saved".
pub fn run_sql(statement: Sql) -> Text {
  with db.Pool = db.new_pool(), db.Db = test_db.of_scene() {
    _ = db.execute(db.unchecked(statement)) catch e { return "{e.code}: {e.detail()}" }
  }

  "saved"
}

// ## Replies

// One field of each item on a page.
pub fn column(page: Reply, field: Str) -> List<Text> {
  List.filled_by(page.int_at("items.size"), i => page.text_at("items.{i}.{field}"))
}

pub fn is_refusal_of(reply: Reply, culprit: Str) -> Bool {
  reply.status() == 400 and reply.text_at("error").contains(culprit)
}

// ## Organizations and their staff

pub const password: Str = "a password for tests"

pub fn credentials(organization: Str, name: Str, secret: Str = password) -> Text {
  json.object().put("organization", organization).put("name", name).put("password", secret).finish()
}

pub fn found(organization: Str, name: Str = "ann") -> TestClient {
  as_user(name).with_login(anonymous().post("/organizations", credentials(organization, name)))
}

pub fn try_login(organization: Str, name: Str, secret: Str = password) -> Reply {
  anonymous().post("/login", credentials(organization, name, secret))
}

pub fn send_invitation(admin: TestClient, name: Str, role: Str) -> Reply {
  admin.post("/staff", json.object().put("name", name).put("role", role).finish())
}

pub fn accept_invitation(invitation: Reply, secret: Str = password) -> Reply {
  code = invitation.text_at("code")
  anonymous().post("/join", json.object().put("code", code).put("password", secret).finish())
}

pub fn hire(admin: TestClient, name: Str, role: Str) -> TestClient {
  expect accept_invitation(send_invitation(admin, name, role)).status() == 204
  as_user(name).with_login(try_login(admin.get("/me").text_at("organization"), name))
}

pub fn staff_path(person: TestClient) -> Text { "/staff/{person.get("/me").text_at("id")}" }

// ## Policies

data NewPolicy is Json { licenses: List<Text>, pairs: List<Pair>, avoid: List<Text>? }

pub fn allow(
  admin: TestClient,
  licenses: List<Text>,
  pairs: List<Pair> = [],
  avoid: List<Text>? = none,
) -> Reply {
  admin.put("/policy", json.encode(NewPolicy { licenses, pairs, avoid }))
}

pub const classpath: Pair = Pair { license: "GPL-2.0", exception: "Classpath" }

// Adds a version of acme's policy that allows one license, as if by an edit whose re-check hasn't
// run. Returns what `run_sql` does.
pub fn insert_policy(version: Int, license: Str) -> Text {
  run_sql("""
    insert into policy (org, version, licenses, pairs, edited_by)
    select id, {version}, array[{license}], '[]', 'ann' from organization where handle = 'acme'
    """)
}

// ## Projects and their keys

pub fn new_project(admin: TestClient, name: Str) -> Int {
  admin.post("/projects", json.object().put("name", name).finish()).int_at("id")
}

pub fn new_key(admin: TestClient, project: Int, secret: Str = password) -> Reply {
  admin.post(
    "/projects/{project}/keys",
    json.object().put("label", "ci").put("password", secret).finish(),
  )
}

pub fn with_key(key: Reply) -> TestClient {
  as_user("pipeline").with_header("authorization", "Bearer {key.text_at("key")}")
}

pub fn new_pipeline(admin: TestClient, project: Str) -> TestClient {
  with_key(new_key(admin, new_project(admin, project)))
}

// ## Posts

pub data Entry { package: Text, version: Text, expression: Text? }
Entry is Json

pub fn Entry.new(package: Str, version: Str, expression: Str?) -> Entry {
  Entry { package, version, expression }
}

pub fn post_list(pipeline: TestClient, list: List<Entry>) -> Reply {
  pipeline.post("/pipeline/dependencies", json.object().put("dependencies", list).finish())
}

pub fn totals(posted: Reply) -> List<Int> {
  ["allowed", "unsatisfiable", "invalid", "noncompliant"].map(name => posted.int_at(name))[..]
}

// ## Findings, filters and sheets

pub fn listed(client: TestClient, query: Str = "") -> List<Finding> {
  json.decode<Page<Finding>>(client.get("/findings?{query}").body).items
}

// Each finding's status, and its concluded expression if it has one.
pub fn judged(client: TestClient) -> List<Text> {
  listed(client).map(each => "{each.status} {each.concluded else ""}".trim_end())
}

// The packages of the findings that a query gives, run together as in "abd".
pub fn packages(client: TestClient, query: Str) -> Text {
  column(client.get("/findings?{query}"), "package").join("")
}

pub fn passing(client: TestClient, condition: Str) -> Text {
  packages(client, "filter={condition.percent_encode()}")
}

pub fn add_filter(client: TestClient, name: Str, condition: Str) -> Reply {
  client.post("/filters", json.object().put("name", name).put("filter", condition).finish())
}

// Saves a condition without checking it, as an earlier build might have, and returns its id.
pub fn save_unchecked(client: TestClient, condition: Str) -> Int {
  id = add_filter(client, "old", "true").int_at("id")
  expect run_sql("update saved_filter set filter = {condition} where id = {id}") == "saved"
  id
}

// Each row has its cells by their headings.
pub fn sheet_rows(client: TestClient, query: Str = "") -> List<Map<Text, Text>> {
  rows = csv.rows(client.get("/audit-sheet?{query}").body, ',')
  headings = rows[0]
  rows[1..].map(row => {
    var by_heading = Map<Text, Text>()
    for at, cell in row { by_heading[headings[at]] = cell }
    by_heading
  })
}

pub fn cells(row: Map<Text, Text>, headings: [Str]) -> List<Text> {
  headings.map(heading => copy row[heading])
}

// ## Overrides and conclusions

data NewOverride is Json { decision: Text, reason: Text, concluded: Text? }

pub fn override(
  reviewer: TestClient,
  finding: Str,
  decision: Str,
  reason: Str = "Counsel agreed.",
  concluded: Str? = none,
) -> Reply {
  body = NewOverride { decision, reason, concluded }
  reviewer.post("/findings/{finding}/override", json.encode(body))
}

data NewConclusion is Json {
  package: Text,
  version: Text?,
  declared: Text,
  concluded: Text,
  reason: Text,
}

pub fn conclude(
  reviewer: TestClient,
  package: Str,
  declared: Str,
  concluded: Str,
  version: Str? = none,
  reason: Str = "Read its LICENSE.",
) -> Reply {
  body = NewConclusion { package, version, declared, concluded, reason }
  reviewer.post("/conclusions", json.encode(body))
}

pub fn end_conclusion(reviewer: TestClient, recorded: Reply) -> Int {
  reviewer.delete("/conclusions/{recorded.text_at("id")}").status()
}

// ## Organizations to start from

// None of their policies allows this.
pub const agpl: Str = "AGPL-3.0-only"

// Returns the admin and web's pipeline.
pub fn with_permissive_policy() -> (TestClient, TestClient) {
  ann = found("acme")
  _ = allow(ann, ["MIT", "Zlib", "Apache-2.0"])
  web = new_pipeline(ann, "web")
  (ann, web)
}

// Returns the admin of an organization with five findings, whose packages are "a" to "e".
pub fn with_findings() -> TestClient {
  ann = found("acme")
  _ = allow(ann, ["MIT", "Zlib"], [classpath])
  _ = post_list(new_pipeline(ann, "web"), [
    Entry("a", "1.0", "MIT OR GPL-2.0"),
    Entry("b", "1.0", "GPL-2.0"),
    Entry("c", "1.0", "MIT-0"),
  ])
  _ = post_list(new_pipeline(ann, "api"), [
    Entry("d", "1.0", "gpl-2.0 WITH Classpath"),
    Entry("e", "1.0", "MIT AND"),
  ])
  ann
}

// Returns the admin and web's pipeline. The policy allows MIT alone.
pub fn with_web_and_api() -> (TestClient, TestClient) {
  ann = found("acme")
  _ = allow(ann, ["MIT"])
  web = new_pipeline(ann, "web")
  _ = post_list(web, [
    Entry("a", "1.0", "MIT"),
    Entry("b", "1.0", "GPL-3.0-only"),
    Entry("c", "1.0", "MIT OR ISC"),
    Entry("d", "1.0", List.filled_by(10, i => "L{i}").join(" OR ")),
  ])
  _ = post_list(new_pipeline(ann, "api"), [Entry("e", "1.0", "MIT")])
  (ann, web)
}

pub const web_list: List<Entry> = [
  Entry("a", "1.0", "Apache 2.0"),
  Entry("a", "2.0", "Apache 2.0"),
  Entry("b", "1.0", none),
  Entry("c", "1.0", "MIT"),
]

// Returns the admin and web's pipeline. The findings are web's four, and then api's two.
pub fn with_badly_declared() -> (TestClient, TestClient) {
  ann = found("acme")
  _ = allow(ann, ["MIT", "Apache-2.0"])
  web = new_pipeline(ann, "web")
  _ = post_list(web, web_list)
  _ = post_list(new_pipeline(ann, "api"), [
    Entry("a", "1.0", "Apache 2.0"),
    Entry("a", "3.0", "BUSL-1.1"),
  ])
  (ann, web)
}
