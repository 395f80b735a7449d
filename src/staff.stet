// Admins invite staff, change their roles and remove them.
import error
import json { Json }
import server/account { Password }
import server/auth
import server/db { Page, Tx }
import server/http { Anyone, NoLimit, Request, Response }
import server/members
import server/owned
import server/password_reset
import server/verbs { Verbs }
import ./access { Admin, Colleague, Role, Viewer }
import ./accounts
import ./database

pub fn add_routes(edit router: http.Router<Text>) {
  router.query("GET /me", show_me)
  router.query("GET /staff", list_staff)
  router.change("POST /staff", invite)
  router.change("PUT /staff/:id", set_role)
  router.change("DELETE /staff/:id", remove)
  router.with(members.slow, group => group.write("POST /join", join))
}

data Me is Json { id: Text, name: Text, organization: Text, role: Role }

fn show_me(viewer: Viewer, edit tx: Tx) -> Me {
  me = access.own_entry(viewer, edit tx)
  Me { id: me.id, name: me.name, organization: viewer.organization, role: me.role }
}

fn list_staff(viewer: Viewer, edit tx: Tx, paging: owned.Wanted<100>) -> Page<Colleague> {
  tx.page<Colleague>(access.colleagues(viewer), "name, id", paging.page())
}

data Invitation is Json { name: accounts.Name, role: Role }

// The admin hands the code over, and its holder chooses their own password. Inviting someone again
// before they've joined replaces their code and their role.
fn invite(admin: Admin, edit tx: Tx, new: Invitation) -> Response {
  code = auth.new_token()
  name = accounts.login_name(new.name, admin.viewer.organization)
  member =
    password_reset.invite_by_hand(edit tx, name, code, members.allowed_by_app(), database.accounts)
  tx.must_change("""
    insert into {access.seats(admin)} (who, role) values ({member.id}, {new.role})
    on conflict (tenant, who) do update set role = excluded.role
    """)
  tx.must_change("""
    insert into {access.invitations(admin)} (member_id, invited_by)
    values ({member.id}, {admin.viewer.caller.id})
    on conflict (org, member_id) do update set invited_by = excluded.invited_by
    """)
  http.json(201, json.object().put("id", member.id).finish()).with_token("code", code)
}

data Joining is Json { code: Text, password: Password }

fn join(_: Anyone<NoLimit>, request: Request, given: Joining) -> Response {
  password_reset.finish(request, given.code, given.password, database.accounts, (tx, member) => {
    if not access.use_invitation(edit tx, member) {
      fail error.forbidden("Whoever invited you is no longer an admin.", code: "bad_code")
    }

    http.empty(204)
  })
}

data NewRole is Json { role: Role }

fn set_role(admin: Admin, edit tx: Tx, id: Str, new: NewRole) {
  refuse_own(admin, id)
  tx.must_change("update {access.seats(admin)} set role = {new.role} where who = {id}")
}

fn remove(admin: Admin, edit tx: Tx, id: Str) {
  refuse_own(admin, id)

  // The permission covers any account, so this lookup is what keeps it to the organization's.
  colleague = error.found(tx.find<Colleague>(access.colleagues(admin.viewer), id))
  members.remove_account(edit tx, colleague.id, members.allowed_by_app(), database.accounts)
}

// This is why an organization always has an admin.
fn refuse_own(admin: Admin, id: Str) {
  if id == admin.viewer.caller.id {
    fail error.conflict("Another admin has to change your role or remove you.", code: "own_account")
  }
}
