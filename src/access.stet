// Who is calling, and which rows they may reach. A statement takes each table from one of these
// functions, and the library adds the organization's condition, so a handler can't forget it.

import error
import json { Json }
import sql { Row }
import server/api_keys_sql
import server/auth
import server/db { Tx }
import server/http { SignedIn }
import server/members
import server/members_sql
import server/owned
import server/row
import server/tables { Admits, OfTenant }
import server/verbs
import ./database

// A bearer token is a member's session, or else a project's key.
pub fn sign_in(request: http.SignInRequest) -> auth.SignIn<Text> {
  member = members_sql.identify_caller(request, database.accounts)
  if member is not :unknown { return member }
  api_keys_sql.by_api_key(request.bearer(), members_sql.account_of)
}

// ## Organizations and their staff

// Each role may do all that the ones before it may.
pub type Role = viewer | reviewer | admin
pub Role is Json
pub Role is Row

type Organizations {}

Organizations is tables.OfTenant {
  name = "organization"
  tenant_column = "id"
}

pub fn create_organization(edit tx: Tx, founder: members.NewMember, handle: Str) {
  org = owned.create_tenant(edit tx, founder.owner(), Role.admin.name)
  _ = tx.execute_one<Text>("""
    insert into {Organizations.writable(org)} (handle) values ({handle}) returning handle
    """)
}

data Seat is Row { role: Role }
type Seats = tables.Seats<Seat>
data Organization is Row { id: Text, handle: Text }

// A handler that takes one of these runs only for a caller who has that role.
pub check Viewer {
  org: owned.Tenant,
  pub readonly caller: SignedIn<Text>,
  pub readonly organization: Text,
  pub readonly role: Role,
}

pub check Reviewer { pub readonly viewer: Viewer }
pub check Admin { pub readonly viewer: Viewer }

pub Viewer is verbs.Caller<Text> {
  checks = ["viewer"]
  fn admit(take by: SignedIn<Text>, _given: (), edit tx: Tx) -> Viewer {
    let_in(by, edit tx, :viewer)
  }
}

pub Reviewer is verbs.Caller<Text> {
  checks = ["viewer", "reviewer"]
  fn admit(take by: SignedIn<Text>, _given: (), edit tx: Tx) -> Reviewer {
    Reviewer { viewer: let_in(by, edit tx, :reviewer) }
  }
}

pub Admin is verbs.Caller<Text> {
  checks = ["viewer", "reviewer", "admin"]
  fn admit(take by: SignedIn<Text>, _given: (), edit tx: Tx) -> Admin {
    Admin { viewer: let_in(by, edit tx, :admin) }
  }
}

// An account belongs to one organization. In a change, this locks it until the commit.
fn let_in(take caller: SignedIn<Text>, edit tx: Tx, least: Role) -> Viewer {
  database.turn_off_jit(edit tx)
  own = Organizations.readable_in(Seats.tenants_of(caller.owner()))
  found = error.found(tx.one<Organization>("select id, handle from {own}"))
  (org, seat) = Seats.admit_in(edit tx, caller.owner(), found.id)
  if Int(seat.role) < Int(least) { fail error.forbidden("That takes the role {least}.") }
  Viewer { org, caller, organization: found.handle, role: seat.role }
}

// For a handler that begins its own transaction. It fails unless the caller is still an admin.
pub fn Admin.lock(self, edit tx: Tx) { _ = let_in(@viewer.caller, edit tx, :admin) }

// Returns none unless the caller is one of an organization's staff.
pub fn organization_id_of(caller_id: Str) -> Text? {
  copy (try owned.owner_by_row(Seats.whole(), "who", caller_id)).id
}

pub data Colleague { id: Text, name: Text, role: Role }
pub Colleague is Json
pub Colleague is Row

pub fn colleagues(viewer: Viewer) -> sql.Rows<Colleague> {
  """
    select seat.who as id, split_part(member.name, '@', 1) as name, seat.role
    from {Seats.readable(viewer.org)} seat
    join {members_sql.member_names()} member on member.id = seat.who
    """
}

pub fn own_entry(viewer: Viewer, edit tx: Tx) -> Colleague {
  error.found(tx.find<Colleague>(colleagues(viewer), viewer.caller.id))
}

pub fn seats(admin: Admin) -> sql.Writable<Seats> { Seats.writable(admin.viewer.org) }

pub type Invitations {}

Invitations is tables.OfTenant {
  name = "invitation"
  tenant_column = "org"
}

pub fn invitations(admin: Admin) -> sql.Writable<Invitations> {
  Invitations.writable(admin.viewer.org)
}

// Returns false unless whoever invited the member is still an admin. Otherwise an admin who's
// removed could come back with a code that they had kept.
pub fn use_invitation(edit tx: Tx, member: members.Member) -> Bool {
  org = owned.owner_by_row_in(edit tx, Invitations.whole(), "member_id", member.id)
    else return false
  tx.lock(org)
  admins = Seats.readable(org).where("role = {Role.admin}")
  tx.execute_and_count("""
    delete from {Invitations.writable(org)}
    where member_id = {member.id} and invited_by in (select who from {admins})
    """)
    == 1
}

// ## Ids

// Returns the first of `count` ids in a row, which are higher than any that the organization has
// had. They skip ahead to the time in microseconds, because the gaps in a plain counter would show
// how many rows other organizations, projects or people had added.
fn take_ids(edit tx: Tx, org: owned.Tenant, count: Int) -> Int {
  row.required(tx.execute_one<Int>("""
    update {Organizations.writable(org)}
    set last_id = {count} + greatest(last_id, (extract(epoch from clock_timestamp()) * 1000000)::bigint)
    returning last_id - {count} + 1
    """))
}

pub fn Viewer.new_id(self, edit tx: Tx) -> Int { take_ids(edit tx, @org, 1) }

pub fn Pipeline.new_ids(self, edit tx: Tx, count: Int) -> Int { take_ids(edit tx, @org, count) }

// A key finds its organization by its project's id, so that can't be another organization's too.
// It's below 2^53, as the others are, so that JavaScript reads it exactly.
pub fn new_project_id() -> Int { 1 + Random.below((1 << 53) - 1) }

// ## Policies

pub type Policies {}

Policies is tables.OfTenant {
  name = "policy"
  tenant_column = "org"
}

pub fn policies(viewer: Viewer) -> sql.Rows<Policies> { Policies.readable(viewer.org) }

pub fn editable_policies(admin: Admin) -> sql.Writable<Policies> {
  Policies.writable(admin.viewer.org)
}

// ## Projects and their pipelines

pub type Projects {}

Projects is tables.OfTenant {
  name = "project"
  tenant_column = "org"
}

pub fn projects(viewer: Viewer) -> sql.Rows<Projects> { Projects.readable(viewer.org) }

pub fn editable_projects(admin: Admin) -> sql.Writable<Projects> {
  Projects.writable(admin.viewer.org)
}

// A project's key works only on routes with these options, and a session doesn't work there.
pub const for_pipelines: http.Options = http.Options { caller_kinds: ["device"] }

pub check Pipeline { org: owned.Tenant, pub readonly project_id: Int }

pub fn pipeline_of(caller: SignedIn<Text>) -> Pipeline {
  project_id = project_of(api_keys_sql.device_of(caller))
  Pipeline { org: error.found(owned.owner_by_row(Projects.whole(), "id", project_id)), project_id }
}

pub fn Pipeline.organization_id(self) -> Text { copy @org.id }

// Like `let_in`, this locks the organization. It then fails with 401 if the key has been revoked.
pub fn Pipeline.lock(self, caller: SignedIn<Text>, edit tx: Tx) {
  database.turn_off_jit(edit tx)
  tx.lock(@org)
  _ = api_keys_sql.lock_device(edit tx, caller)
}

fn project_of(device: Str) -> Int {
  device.to_int() else panic("every key's device is a project's id")
}

pub fn own_project(pipeline: Pipeline) -> sql.Writable<Projects> {
  Projects.writable(pipeline.org).where("id = {pipeline.project_id}")
}

// ## Dependencies

pub type Dependencies {}

Dependencies is tables.OfTenant {
  name = "dependency"
  tenant_column = "org"
}

pub fn own_dependencies(pipeline: Pipeline) -> sql.Writable<Dependencies> {
  Dependencies.writable(pipeline.org).restrict_to("project_id = {pipeline.project_id}")
}

// What a caller may read: staff all of their organization's projects, and a pipeline just its own.
pub check Reach { org: owned.Tenant, only_project: Int? }

pub fn Viewer.reach(self) -> Reach { Reach { org: @org, only_project: none } }
pub fn Pipeline.reach(self) -> Reach { Reach { org: @org, only_project: @project_id } }

pub fn Reach.policies(self) -> sql.Rows<Policies> { Policies.readable(@org) }

pub fn Reach.projects(self) -> sql.Rows<Projects> {
  all = Projects.readable(@org)
  if @only_project is some(id) { all.where("id = {id}") } else { all }
}

pub fn Reach.dependencies(self) -> sql.Rows<Dependencies> {
  all = Dependencies.readable(@org)
  if @only_project is some(id) { all.where("project_id = {id}") } else { all }
}

// ## The job that re-checks dependencies

pub fn job_owner(admin: Admin) -> owned.Tenant { copy admin.viewer.org }

pub check Worker { org: owned.Tenant }

pub fn lock_for_job(edit tx: Tx, org: owned.Tenant) -> Worker {
  database.turn_off_jit(edit tx)
  tx.lock(org)
  Worker { org }
}

pub fn Worker.reach(self) -> Reach { Reach { org: @org, only_project: none } }
pub fn Worker.dependencies(self) -> sql.Writable<Dependencies> { Dependencies.writable(@org) }

// ## Overrides

pub type Overrides {}

// An update can only end one.
Overrides is tables.OfTenant {
  name = "override"
  tenant_column = "org"
  fixed = [
    "project_id", "fingerprint", "package", "version", "expression", "concluded", "decision",
    "reason", "reviewer", "reviewer_id", "recorded_at",
  ]
}

pub fn Reach.overrides(self) -> sql.Rows<Overrides> {
  all = Overrides.readable(@org)
  if @only_project is some(id) { all.where("project_id = {id}") } else { all }
}

pub fn editable_overrides(reviewer: Reviewer) -> sql.Writable<Overrides> {
  Overrides.writable(reviewer.viewer.org)
}

// ## Conclusions

pub type Conclusions {}

// An update can only end one.
Conclusions is tables.OfTenant {
  name = "conclusion"
  tenant_column = "org"
  fixed = [
    "fingerprint", "package", "version", "declared", "concluded", "reason", "reviewer",
    "reviewer_id", "recorded_at",
  ]
}

// They apply in every project, so a pipeline reaches them all.
pub fn Reach.conclusions(self) -> sql.Rows<Conclusions> { Conclusions.readable(@org) }

pub fn editable_conclusions(reviewer: Reviewer) -> sql.Writable<Conclusions> {
  Conclusions.writable(reviewer.viewer.org)
}

pub fn dependencies_of_package(reviewer: Reviewer, package: Str) -> sql.Writable<Dependencies> {
  Dependencies.writable(reviewer.viewer.org).where("package = {package}")
}

// ## Saved filters

pub type SavedFilters {}

SavedFilters is tables.OfAuthor {
  name = "saved_filter"
  tenant_column = "org"
  author_column = "member_id"
}

pub fn own_filters(viewer: Viewer) -> sql.Writable<SavedFilters> {
  SavedFilters.mine(viewer.org, viewer.caller.owner())
}
