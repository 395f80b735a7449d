// Projects, and the keys that their pipelines sign in with.
import error
import json { Json }
import sql { Row }
import server/account { Password }
import server/api_keys_sql
import server/auth
import server/db { Page, Tx }
import server/http { Created, Request, Response, SignedIn }
import server/members
import server/owned
import server/verbs { Verbs }
import ./access { Admin, Viewer }
import ./database

pub fn add_routes(edit router: http.Router<Text>) {
  router.query("GET /projects", list_projects)
  router.change("POST /projects", add_project)
  router.read("GET /projects/:id/keys", list_keys)
  router.with(
    members.slow,
    group => group.change_after("POST /projects/:id/keys", confirm_admin, add_key),
  )
  router.write("DELETE /projects/:id/keys/:key_id", revoke_key)
  router.with(access.for_pipelines, group => group.read("GET /pipeline", show_own_project))
}

data Project is Json, Row { id: Int, name: Text, posted_at: Moment? }

fn list_projects(viewer: Viewer, edit tx: Tx, paging: owned.Wanted<100>) -> Page<Project> {
  tx.page<Project>(access.projects(viewer), "name, id", paging.page())
}

fn show_own_project(caller: SignedIn<Text>) -> Project {
  pipeline = access.pipeline_of(caller)
  error.found(db.one<Project>("select * from {access.own_project(pipeline)}"))
}

pub type Label = Text
  where not it.is_blank() and it.char_count() <= 200, "must be 1 to 200 characters"

data NewProject is Json { name: Label }

fn add_project(admin: Admin, edit tx: Tx, new: NewProject) -> Created<Project> {
  Created(
    tx.execute_one<Project>("""
      insert into {access.editable_projects(admin)} (id, name) values ({access.new_project_id()}, {new.name})
      on conflict (org, name) do nothing returning *
      """)
      else fail error.conflict("A project has that name already.", code: "name_taken")
  )
}

// To the library, a project is a device. Its keys outlast the admin who made them.
fn device_id(project: Project?) -> Text { "{error.found(project).id}" }

fn list_keys(admin: Admin, id: Int) -> List<api_keys_sql.Key> {
  api_keys_sql.list_device_keys(device_id(db.find<Project>(access.projects(admin.viewer), id)))
}

data NewKey is Json { label: Label, password: Password }
data ConfirmedKey { project_id: Int, label: Text }

// A key outlasts the session that makes it, so a stolen session mustn't be enough.
fn confirm_admin(
  admin: Admin,
  take _key: http.CallKey,
  request: Request,
  id: Int,
  new: NewKey,
) -> ConfirmedKey {
  members.confirm_caller(request, admin.viewer.caller, new.password, database.accounts)
  ConfirmedKey { project_id: id, label: new.label }
}

fn add_key(admin: Admin, edit tx: Tx, new: ConfirmedKey) -> Response {
  device = device_id(tx.find<Project>(access.projects(admin.viewer), new.project_id))
  token = auth.new_prefixed_token("key_")
  options = api_keys_sql.Options { sessions: database.accounts.sessions() }
  rights = api_keys_sql.device_key_rights(device)
  key = api_keys_sql.add(edit tx, admin.viewer.caller, new.label, token, options, rights)
  http.json(201, json.encode(key)).with_token("key", token)
}

// The library revokes a key that isn't there without a word, and can't list keys in a change.
// `change_after` would wait for the lock twice, and the key's own posts could come in between.
fn revoke_key(admin: Admin, id: Int, key_id: Str) {
  claim before api_keys_sql.revoke_device_keys { Admin.lock returned _ }

  device = device_id(db.find<Project>(access.projects(admin.viewer), id))
  if not api_keys_sql.list_device_keys(device).any(key => key.id == key_id) {
    fail error.not_found()
  }

  db.transaction(tx => {
    admin.lock(edit tx)
    api_keys_sql.revoke_device_keys(edit tx, device, key_id)
  })
}
