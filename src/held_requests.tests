// Requests whose body is still arriving when their token is replaced.
import keys { KeyChecks }
import tasks
import server/scenarios { Reply, wait }
import server/test_db
import ./scenes {
  add_account, admin, buy_fuel, issue_token, kano, lagos, lane_profit, leg_body, log_haul,
  with_fleet,
}

with scenarios
with Keys, KeyChecks = scenes.server_keys()

// Each test adds this account first.
const ada_id = 2

// Sends a request under a new token of Ada's, which is replaced halfway through the body.
fn send_held(method: Str, path: Str, body: Str, over: Duration = 400ms) -> Reply {
  ada = issue_token(admin(), ada_id).with_slow_body(over)
  (_, reply) = tasks.all(
    () => {
      wait(over / 2)
      issue_token(admin(), ada_id)
    },
    () => ada.call(method, path, body),
  )

  reply
}

fn saved_log() -> List<List<Text?>> {
  test_db.rows("select leg::text from leg union all select expense::text from expense order by 1")
}

test "a held request can't reach a driver's log once its token is replaced" {
  (role, over) = (each("dispatcher", "manager"), each(400ms, 4s, 20s))
  with_fleet(() => {
    (_, musa) = (add_account("ada", role), add_account("musa", "driver"))
    (out, home) = log_haul(musa)
    fuel = buy_fuel(musa, out, 80_000_000)
    saved = saved_log()
    replies = [
      send_held("DELETE", "/expenses/{fuel}", `{  }`, over),
      send_held("GET", "/legs", `{  }`, over),
      send_held("GET", "/legs/{out}/expenses", `{  }`, over),
      send_held("PUT", "/legs/{home}", leg_body(kano, lagos, hour: 97), over),
      send_held("DELETE", "/legs/{home}", `{  }`, over),
      send_held("POST", "/legs/{out}/fuel", `{"kobo":1}`, over),
      send_held("POST", "/legs/{out}/tolls", `{"kobo":1}`, over),
      send_held("POST", "/legs/{out}/waits", `{"minutes":1}`, over),
    ]

    expect replies.map(reply => reply.status()) == List.filled(replies.size, 401)
    expect saved_log() == saved and lane_profit() == 40_000_000

    // With no token replaced, a held request works.
    ada = issue_token(admin(), ada_id).with_slow_body(over)
    expect ada.call("DELETE", "/expenses/{fuel}", `{  }`).status() == 204
  })
}

// These show nothing of anyone's log, and are the same for every role.
const open_to_all: List<Text> = ["GET /cities", "GET /customers", "GET /trucks", "GET /healthz"]

// This finds each route by itself, including any that are added later.
test "every other route refuses a held request once its token is replaced" {
  role = each("dispatcher", "manager")
  with_fleet(() => {
    (_, musa) = (add_account("ada", role), add_account("musa", "driver"))
    (out, _) = log_haul(musa)
    _ = buy_fuel(musa, out, 80_000_000)
    saved = saved_log()
    routes = scenarios.served_routes()
    expect routes.size > open_to_all.size

    let_in = routes.filter(((method, pattern)) => {
      not open_to_all.has("{method} {pattern}")
        and send_held(method, pattern.replace(":id", "1"), `{  }`).status() is not 401 | 403
    })

    expect let_in == []
    expect saved_log() == saved
  })
}
