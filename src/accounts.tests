import keys { KeyChecks }
import tasks
import server/scenarios { TestClient, wait }
import server/test_db
import ./scenes { admin, created_id, issue_token, with_server, with_token }

with scenarios
with Keys, KeyChecks = scenes.server_keys()

test "the admin gets no second token, since that wouldn't end the first" {
  with_server(() => {
    reply = admin().post("/accounts/1/token", "")
    expect reply.status() == 409 and reply.text_at("code") == "admin_token"
    expect admin().get("/accounts").status() == 200
  })
}

// The admin is account 1, and the other three are one of each role.
type AccountId = Int where 1 <= it <= 4

test "each account has one token that works, which is its latest" (replaced: [AccountId; 6]) {
  with_server(() => {
    var latest = [admin()] + Role.all.map(role => scenes.add_account(role.name, role.name))
    var ended = List<TestClient>()
    for id in replaced {
      reply = admin().post("/accounts/{id}/token", "")
      if reply.status() == 201 {
        ended.push(replace(edit latest[id - 1], with_token("user {id}", reply.text_at("token"))))
      } else {
        expect id == 1
      }

      expect latest.all(client => client.get("/cities").status() == 200)
      expect ended.all(client => client.get("/cities").status() == 401)
    }
  })
}

test "a thief can't keep an account by holding a request open while its token is replaced" {
  with_server(() => {
    thief = scenes.add_account("ada", "manager").with_slow_body(2s)
    (replaced, held) = tasks.all(
      () => {
        wait(1s)
        admin().post("/accounts/2/token", "")
      },
      () => thief.post("/accounts/2/token", "    "),
    )

    expect held.status() == 401
    expect with_token("ada", replaced.text_at("token")).get("/accounts").status() == 200
  })
}

fn saved_accounts() -> List<List<Text?>> {
  test_db.rows("select account::text from account order by id")
}

test "a manager changes accounts until their token is replaced, and never after" {
  path = each("/accounts", "/accounts/2/token", "/accounts/3/token")
  (sending, replaced_after) = (each(0s, 1s, 2s, 5s), each(500ms, 1500ms, 4500ms))
  with_server(() => {
    ada = scenes.add_account("ada", "manager").with_slow_body(sending)
    _ = scenes.add_account("musa", "driver")
    (once_replaced, reply) = tasks.all(
      () => {
        wait(replaced_after)
        expect admin().post("/accounts/2/token", "").status() == 201
        saved_accounts()
      },
      () => ada.post(path, account_body(:driver)),
    )

    expect saved_accounts() == once_replaced
    expect (reply.status() == 201) == (sending < replaced_after)
  })
}

test "an idempotency key is its account's, whichever token it's sent with" {
  with_server(() => {
    body = `{"name":"spare","role":"driver"}`
    ada = scenes.add_account("ada", "manager").with_header("idempotency-key", "k")
    id = created_id(ada.post("/accounts", body))
    again = with_token("ada", admin().post("/accounts/2/token", "").text_at("token"))
    expect created_id(again.with_header("idempotency-key", "k").post("/accounts", body)) == id
    expect created_id(admin().with_header("idempotency-key", "k").post("/accounts", body)) != id
  })
}

fn account_body(role: Role) -> Text {
  json.object().put("name", "spare").put("role", role.name).finish()
}

test "only the admin adds a manager or a dispatcher, or issues one's token" {
  with_server(() => {
    ada = scenes.add_account("ada", "manager")
    others = [scenes.add_account("bola", "manager"), scenes.add_account("peju", "dispatcher")]
    listed = admin().get("/accounts").body
    expect ada.post("/accounts", account_body(:manager)).status() == 403
    expect ada.post("/accounts", account_body(:dispatcher)).status() == 403
    for (id, status) in [(3, 403), (4, 403), (1, 409), (999_999, 404)] {
      expect ada.post("/accounts/{id}/token", "").status() == status
    }

    expect ada.get("/accounts").body == listed
    expect others.all(client => client.get("/shipments").status() == 200)
  })
}

test "a manager who is shut out keeps only the drivers' tokens that they issued" {
  with_server(() => {
    ada = scenes.add_account("ada", "manager")
    driver = issue_token(ada, created_id(ada.post("/accounts", account_body(:driver))))
    renewed = issue_token(ada, 2)
    _ = issue_token(admin(), 2)
    expect ada.get("/cities").status() == 401 and renewed.get("/cities").status() == 401
    expect driver.get("/cities").status() == 200
    expect driver.get("/shipments").status() == 403
    expect driver.get("/reports/lanes").status() == 403
  })
}

// The first four accounts are as in AccountId, and the rest may be added along the way.
type AnyAccountId = Int where 1 <= it <= 6
type Move = add(Role) | take_token(AnyAccountId)

const priced_paths: List<Text> = [
  "/shipments", "/trips/1", "/reports/lanes", "/reports/customers", "/reports/totals",
]

fn expect_shut_out(client: TestClient) {
  for path in priced_paths { expect client.get(path).status() is 401 | 403 }
  expect client.post("/accounts", account_body(:driver)).status() is 401 | 403
  expect client.post("/accounts/2/token", "").status() is 401 | 403
}

test "whatever tokens a manager has collected, replacing theirs shuts them out" (moves: [Move; 5]) {
  with_server(() => {
    staff = Role.all.map(role => scenes.add_account(role.name, role.name))
    var held: List<TestClient> = [staff[Int(Role.manager)]]
    for move in moves {
      for client in copy held {
        id = match move {
          :take_token(id) => Int(id)
          :add(role) => {
            added = client.post("/accounts", account_body(role))
            if added.status() != 201 { continue }
            added.int_at("id")
          }
        }

        reply = client.post("/accounts/{id}/token", "")
        if reply.status() == 201 { held.push(with_token("user {id}", reply.text_at("token"))) }
      }
    }

    _ = issue_token(admin(), 4)
    for client in held { expect_shut_out(client) }
  })
}

test "a manager can't outrun the admin by replacing their own token at the same moment" {
  with_server(() => {
    ada = scenes.add_account("ada", "manager")
    (renewed, successor) = simulate(
      only: [],
      () => tasks.all(() => ada.post("/accounts/2/token", ""), () => issue_token(admin(), 2)),
    )

    expect_shut_out(ada)
    if renewed.status() != 401 { expect_shut_out(with_token("ada", renewed.text_at("token"))) }
    expect successor.get("/accounts").status() == 200
  })
}

test "a manager can't read profits by holding a request open while their token is replaced" {
  with_server(() => {
    ada = scenes.add_account("ada", "manager").with_slow_body(2s)
    (_, held) = tasks.all(
      () => {
        wait(1s)
        issue_token(admin(), 2)
      },
      () => ada.call("GET", "/reports/lanes", "    "),
    )

    expect held.status() == 401
  })
}

test "a manager reads prices and profits until their token is replaced, and never after" {
  path = each(priced_paths)
  (sending, replaced_after) = (each(0s, 1s, 2s, 5s), each(500ms, 1500ms, 4500ms))
  scenes.with_fleet(() => {
    leg = scenes.drive(admin(), scenes.lagos, scenes.kano, hour: 0)
    _ = scenes.ship(admin(), scenes.cement_co, leg, leg, price: 1000)
    ada = scenes.add_account("ada", "manager").with_slow_body(sending)
    (_, reply) = tasks.all(
      () => {
        wait(replaced_after)
        issue_token(admin(), 2)
      },
      () => ada.call("GET", path, "    "),
    )

    expect (reply.status() == 200) == (sending < replaced_after)
  })
}
