// Requests whose body is still arriving when their token is replaced.
import keys { KeyChecks }
import tasks
import server/scenarios { Reply, TestClient, wait }
import server/test_db
import ./accounts { account_body, priced_paths }
import ./scenes {
  add_account, admin, buy_fuel, cement_co, drive, issue_token, kano, lagos, lane_profit, leg_body,
  log_haul, ship, with_fleet, with_server,
}

with scenarios
with Keys, KeyChecks = scenes.server_keys()

// Each test adds this account first.
const ada_id = 2

// A body for a request that needs none, so that there's something to hold back.
const padding: Str = `{  }`

data Held {
  reply: Reply,
  successor: TestClient,  // Ada, with the token that replaced the request's
  accounts_once_replaced: List<List<Text?>>,
}

// Sends a request under a new token of Ada's, with a body that takes `sending` to arrive. The admin
// replaces that token after `replaced_after`, which by default is halfway through the body.
fn send_held(
  method: Str,
  path: Str,
  body: Str = padding,
  sending: Duration = 2s,
  replaced_after: Duration? = none,
) -> Held {
  ada = issue_token(admin(), ada_id).with_slow_body(sending)
  ((successor, accounts_once_replaced), reply) = tasks.all(
    () => {
      wait(replaced_after else (sending / 2))
      (issue_token(admin(), ada_id), saved_accounts())
    },
    () => ada.call(method, path, body),
  )

  Held { reply, successor, accounts_once_replaced }
}

fn saved_accounts() -> List<List<Text?>> {
  test_db.rows("select account::text from account order by id")
}

fn saved_log() -> List<List<Text?>> {
  test_db.rows("select leg::text from leg union all select expense::text from expense order by 1")
}

test "a thief can't keep an account by holding a request open while its token is replaced" {
  with_server(() => {
    _ = add_account("ada", "manager")
    held = send_held("POST", "/accounts/{ada_id}/token")
    expect held.reply.status() == 401
    expect held.successor.get("/accounts").status() == 200
  })
}

test "a manager changes accounts until their token is replaced, and never after" {
  path = each("/accounts", "/accounts/2/token", "/accounts/3/token")
  (sending, replaced_after) = (each(0s, 1s, 2s, 5s), each(500ms, 1500ms, 4500ms))
  with_server(() => {
    _ = add_account("ada", "manager")
    _ = add_account("musa", "driver")
    held = send_held("POST", path, account_body(:driver), sending, replaced_after)
    expect saved_accounts() == held.accounts_once_replaced
    expect (held.reply.status() == 201) == (sending < replaced_after)
  })
}

test "a manager can't read profits by holding a request open while their token is replaced" {
  with_server(() => {
    _ = add_account("ada", "manager")
    expect send_held("GET", "/reports/lanes").reply.status() == 401
  })
}

test "a manager reads prices and profits until their token is replaced, and never after" {
  path = each(priced_paths)
  (sending, replaced_after) = (each(0s, 1s, 2s, 5s), each(500ms, 1500ms, 4500ms))
  with_fleet(() => {
    _ = add_account("ada", "manager")
    leg = drive(admin(), lagos, kano, hour: 0)
    _ = ship(admin(), cement_co, leg, leg, price: 1000)
    held = send_held("GET", path, padding, sending, replaced_after)
    expect (held.reply.status() == 200) == (sending < replaced_after)
  })
}

test "a dispatcher reads the fleet's gaps until their token is replaced, and never after" {
  (sending, replaced_after) = (2s, each(1s, 3s))
  with_fleet(() => {
    _ = add_account("ada", "dispatcher")
    _ = drive(admin(), kano, lagos, hour: 0)
    held = send_held("GET", "/gaps", padding, sending, replaced_after)
    expect held.reply.status() == if replaced_after < sending { 401 } else { 200 }
  })
}

test "a held request can't reach a driver's log once its token is replaced" {
  (role, sending) = (each("dispatcher", "manager"), each(400ms, 4s, 20s))
  with_fleet(() => {
    (_, musa) = (add_account("ada", role), add_account("musa", "driver"))
    (out, home) = log_haul(musa)
    fuel = buy_fuel(musa, out, 80_000_000)
    saved = saved_log()
    requests = [
      send_held("DELETE", "/expenses/{fuel}", padding, sending),
      send_held("GET", "/legs", padding, sending),
      send_held("GET", "/legs/{out}/expenses", padding, sending),
      send_held("PUT", "/legs/{home}", leg_body(kano, lagos, hour: 97), sending),
      send_held("DELETE", "/legs/{home}", padding, sending),
      send_held("POST", "/legs/{out}/fuel", `{"kobo":1}`, sending),
      send_held("POST", "/legs/{out}/tolls", `{"kobo":1}`, sending),
      send_held("POST", "/legs/{out}/waits", `{"minutes":1}`, sending),
    ]

    expect requests.map(held => held.reply.status()) == List.filled(requests.size, 401)
    expect saved_log() == saved and lane_profit() == 40_000_000

    // With no token replaced, a held request works.
    ada = issue_token(admin(), ada_id).with_slow_body(sending)
    expect ada.call("DELETE", "/expenses/{fuel}", padding).status() == 204
  })
}

// These show nothing of anyone's log, and are the same for every role.
const open_to_all: List<Text> = ["GET /cities", "GET /customers", "GET /trucks", "GET /healthz"]

// This finds each route by itself, including any that are added later.
test "every other route refuses a held request once its token is replaced" {
  role = each("dispatcher", "manager")
  with_fleet(() => {
    (_, musa) = (add_account("ada", role), add_account("musa", "driver"))
    (out, _) = log_haul(musa)
    _ = buy_fuel(musa, out, 80_000_000)
    saved = saved_log()
    routes = scenarios.served_routes()
    expect routes.size > open_to_all.size

    let_in = routes.filter(((method, pattern)) => {
      not open_to_all.has("{method} {pattern}")
        and send_held(method, pattern.replace(":id", "1"), sending: 400ms).reply.status() is not 401
          | 403
    })

    expect let_in == []
    expect saved_log() == saved
  })
}
