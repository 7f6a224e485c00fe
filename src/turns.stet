// Keeps one team, or one account, from using up the database's connections.
//
// A change that's waiting for its team's lock holds a connection, so a few of them behind one long
// copy would shut out every other team. Here they queue first, which takes none.
import error
import tasks
import server/http
import server/slots
import ./access { Login }

pub const max_body = 65_536

const reads_at_once = 4
const changes_at_once = 2

// In all its teams together, an account may run as much as one team may.
const account_at_once = reads_at_once + changes_at_once

const max_wait = 25s

pub data ByTeam {}

pub ByTeam is http.Order<Login> {
  fn answer(
    self,
    edit arrived: http.Arrived<Login>,
    steps: http.OrderSteps<Login>,
  ) -> http.Response {
    arrived.require_path()
    route = arrived.require_route()
    team = team_in_path(arrived, route) else return arrived.run(steps, route)

    // A slow sender doesn't get to hold a slot.
    arrived.require_caller()
    arrived.read_body(steps, max_body)
    account = arrived.caller()?.account else panic("a caller was required")

    // An outsider goes straight to the route's refusal, since a wait would show that the team is
    // busy.
    if not access.is_caller_in(edit arrived, team) { return arrived.run(steps, route) }

    (queue, at_once) = if arrived.request().method is "GET" | "HEAD" {
      ("reads of {team}", reads_at_once)
    } else {
      ("changes to {team}", changes_at_once)
    }

    // The team's queue comes first, so that waiting in it doesn't hold up the account's other
    // teams.
    deadline = Clock.monotonic() + max_wait
    in_turn(queue, at_once, deadline, () => {
      in_turn("requests by {account}", account_at_once, deadline, () => {
        // A change that has a slot can still run out of time, waiting for the team's lock.
        arrived.run(steps, route) catch e {
          is_late = e.status == 503 and tasks.cancel_reason() is some(:timed_out)
          fail if is_late and e.had_no_effect() { team_busy() } else { e }
        }
      })
    })
  }
}

fn in_turn(
  queue: Str,
  at_once: Int,
  deadline: MonotonicTime,
  run: fn() -> http.Response fails error.Error,
) -> http.Response {
  slots.run_when_free(queue, () => at_once, deadline - Clock.monotonic(), run) else fail team_busy()
}

fn team_busy() -> error.Error {
  error.with_retry_after(error.unavailable("the team is busy", code: "team_busy"), 5s)
}

fn team_in_path(arrived: http.Arrived<Login>, route: http.Match) -> Int? {
  (_, value) = try arrived.values(route).first_where(((name, _)) => name == "team")
  value.to_int()
}
