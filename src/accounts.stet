// Creating an organization, and signing in within one.
import error
import json { Json }
import server/account { Password }
import server/http { Anyone, NoLimit, Request, Response, SignedIn }
import server/members
import server/verbs { Verbs }
import ./access
import ./database

// The library limits how often an address may call the public routes.
pub fn add_routes(edit router: http.Router<Text>) {
  router.with(members.slow, group => {
    group.write("POST /organizations", create_organization)
    group.write("POST /login", log_in)
    group.write("POST /password", change_password)
  })

  router.write("POST /logout", log_out)
}

const name_chars = ascii_set("ABCDEFGHIJKLMNOPQRSTUVWXYZabcdefghijklmnopqrstuvwxyz0123456789._-")

// The name of an organization, or of a person within one. It has no "@", so two different pairs
// never make the same `login_name`.
pub type Name = Text
  where 1 <= it.size <= 64 and it.bytes.all(byte => name_chars.has(byte)),
    "must be 1 to 64 letters, digits, dots, dashes or underscores"

pub fn login_name(name: Str, organization: Str) -> Text { "{name}@{organization}".lower_ascii() }

data Credentials is Json { organization: Name, name: Name, password: Password }

fn Credentials.login(self) -> members.Login {
  members.Login(login_name(@name, @organization), @password)
}

// Its founder becomes its first admin, and is signed in.
fn create_organization(_: Anyone<NoLimit>, request: Request, founder: Credentials) -> Response {
  members.sign_up_and_log_in(request, founder.login(), database.accounts, (tx, member) => {
    access.create_organization(edit tx, member, founder.organization.lower_ascii())
    id_reply(201, member.id)
  }) catch error.Error { status: 409, .. } {
    // The founder's name may be what clashed, but saying so would tell a stranger who works there.
    fail error.conflict("An organization has that name already.", code: "name_taken")
  }
}

fn log_in(_: Anyone<NoLimit>, request: Request, given: Credentials) -> Response {
  members.log_in(request, given.login(), database.accounts, (_, member) => id_reply(200, member.id))
}

fn log_out(caller: SignedIn<Text>, request: Request) -> Response {
  members.log_out(request, caller, database.accounts)
}

data NewPassword is Json { old_password: Password, new_password: Password }

// This ends all of the caller's sessions, and replies with a new one.
fn change_password(caller: SignedIn<Text>, request: Request, given: NewPassword) -> Response {
  members.new_password(
    request,
    caller,
    given.old_password,
    given.new_password,
    database.accounts,
    (_, member) => id_reply(200, member.id),
  )
}

// The library adds the session's token to this.
fn id_reply(status: u16, member_id: Str) -> Response {
  http.json(status, json.object().put("id", member_id).finish())
}
