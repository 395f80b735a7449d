// Keeps one organization from taking all of the database's connections. A call holds one even while
// it waits for its organization's lock, so most wait here instead, where they hold none.
import error
import server/http { SignedIn }
import server/slots
import ./access

// How many of one organization's calls a server runs at once. It has 14 connections for
// transactions, and sheets can use only 4. Posts are counted apart from the writes of staff, so
// that staff don't queue behind every pipeline.
pub table Work | at_once: Int {
  post         | 2
  write        | 2
  read         | 3
  sheet        | 2
}

fn in_turn<R>(organization: Str, work: Work, run: fn() -> R fails error.Error) -> R {
  slots.run_when_free("{work.name} {organization}", () => work.at_once, 30s, run)
    else fail error.unavailable("its organization's other calls took too long")
}

// A pipeline's handler has to call this, since `ForStaff` can't tell whose a key is.
pub fn for_pipeline<R: Owned>(
  caller: SignedIn<Text>,
  work: Work,
  run: fn() -> R fails error.Error,
) -> R {
  in_turn(access.pipeline_of(caller).organization_id(), work, run)
}

// A policy needs this much. It has to be the server's own limit, because a route that raises that
// reads its body in its turn, and a slow upload would then hold up its organization.
pub const max_staff_body = 1 << 20

// Every request comes here. One from staff waits for its turn before its role is checked.
pub data ForStaff {}

pub ForStaff is http.Order<Text> {
  fn answer(self, edit arrived: http.Arrived<Text>, steps: http.OrderSteps<Text>) -> http.Response {
    arrived.require_path()
    route = arrived.require_route()
    work = work_of(route, arrived.pattern(route)) else return arrived.run(steps, route)
    caller = arrived.caller() else return arrived.run(steps, route)
    organization = access.organization_id_of(caller) else return arrived.run(steps, route)

    arrived.read_body(steps, max_staff_body)
    in_turn(organization, work, () => arrived.run(steps, route))
  }
}

// Returns none if the route takes no turn here.
fn work_of(route: http.Match, pattern: Str) -> Work? {
  if not route.needs_caller { return none }
  match pattern {
    "/logout" | "/password" => none  // These don't lock the organization, and may be urgent.
    "/audit-sheet" => :sheet
    else => if route.writes { :write } else { :read }
  }
}
