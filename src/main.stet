// Audits the license expressions of an organization's dependencies against its policy. Any number
// of copies can share the database. NOTES.md lists the rules that must always hold.

import cores
import error
import json
import settings
import system
import server/config
import server/db { Db }
import server/http
import server/session
import server/session_sql
import server/slots { Slots }
import ./access
import ./accounts
import ./audit_sheet
import ./conclusions
import ./database
import ./findings
import ./judging
import ./overrides
import ./policies
import ./posts
import ./projects
import ./recheck
import ./saved_filters
import ./staff
import ./turns

// Only these three save assessments, and each claims to do so under the policy that's in force.
claim never uses judging.assess_and_save except [
  posts.replace_list,
  conclusions.judge_again,
  recheck.recheck_batch,
]

claim never uses judging.save_as_concluded except [conclusions.judge_again]
claim never uses judging.save_as_posted except [conclusions.judge_again]
claim never uses judging.save_batch except [judging.assess_and_save]
claim never uses judging.save_alike except [judging.save_as_concluded, judging.save_as_posted]

// Only these two change conclusions, and each claims to judge the dependencies again.
claim never uses access.editable_conclusions except [conclusions.record, conclusions.end]

// Only this edits a policy, and it claims to queue a re-check.
claim never uses access.editable_policies except [policies.replace_policy]

fn add_routes(edit router: http.Router<Text>) {
  router.ignore_idempotency_keys()

  // These may need more than 64 KiB, as the longest reason and expression do once they're escaped.
  policies.add_routes(edit router)
  conclusions.add_routes(edit router)
  overrides.add_routes(edit router)

  router.with(http.Options { max_body: 65_536 }, group => {
    accounts.add_routes(edit group)
    staff.add_routes(edit group)
    projects.add_routes(edit group)
    posts.add_routes(edit group)
    findings.add_routes(edit group)
    saved_filters.add_routes(edit group)
    audit_sheet.add_routes(edit group)
  })

  router.background(recheck.run)
  router.health("/healthz", () => true)
}

// Like `http.json_errors`, but it can repeat a value that the caller sent.
fn show_error(request: http.Request, e: error.Error) -> http.Response {
  some((sentence, [("value", value)])) = e.sentence() else return http.json_errors(request, e)
  message = sentence.replace(`{value}`, value)
  http.json(e.status, json.object().put("error", message).put("code", e.client_code()).finish())
}

// HOSTS lists the names that the server answers to, and DATABASE_URL names the database.
fn main() {
  system.private_file_modes()  // so that this machine's other users can't read what it saves
  host = settings.host("HOST") else "127.0.0.1"
  port = settings.port("PORT") else 8080
  http_config = http.Config { max_body: turns.max_staff_body }

  // Check the settings first, since a migration can't be undone.
  http_config.validate(host)
  session.bearer_only()

  // Each write locks its organization as its caller is admitted (access.stet), so they take turns.
  // At serializable, pipelines that post long lists at once would keep undoing each other.
  var opened = db.open_from_settings(db.all_read_committed())
  opened.migrate<database.Migrations>()

  // The cores share the connections, so they count an organization's turns together.
  with Slots = slots.SlotTable.new() {
    cores.each(config.core_count(port), _ => {
      with Db = opened, session.Sessions = session_sql.in_db() {
        http.serve(
          host,
          port,
          http_config,
          access.sign_in,
          show_error,
          add_routes,
          order: turns.ForStaff {},
        )
      }
    })
  }
}
