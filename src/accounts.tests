import keys { KeyChecks }
import tasks
import server/scenarios { TestClient, anonymous }
import ./scenes { admin, created_id, issue_token, named, with_server, with_token }

with scenarios
with Keys, KeyChecks = scenes.server_keys()

test "only managers hand out tokens, and a new token ends the last one" {
  with_server(() => {
    ada = scenes.add_account("ada", "dispatcher")
    expect anonymous().post("/cities", named("Lagos")).status() == 401
    expect ada.post("/cities", named("Lagos")).status() == 201
    expect admin().get("/accounts").text_at("items.1.role") == "dispatcher"
    expect ada.post("/accounts/2/token", "").status() == 403
    expect admin().post("/accounts/2/token", "").status() == 201
    expect ada.post("/cities", named("Kano")).status() == 401
  })
}

test "the admin gets no second token, since that wouldn't end the first" {
  with_server(() => {
    reply = admin().post("/accounts/1/token", "")
    expect reply.status() == 409 and reply.text_at("code") == "admin_token"
    expect admin().get("/accounts").status() == 200
  })
}

// The admin is account 1, and the other three are one of each role.
type AccountId = Int where 1 <= it <= 4

test "each account has one token that works, which is its latest" (replaced: [AccountId; 6]) {
  with_server(() => {
    var latest = [admin()] + Role.all.map(role => scenes.add_account(role.name, role.name))
    var ended = List<TestClient>()
    for id in replaced {
      reply = admin().post("/accounts/{id}/token", "")
      if reply.status() == 201 {
        ended.push(replace(edit latest[id - 1], with_token("user {id}", reply.text_at("token"))))
      } else {
        expect id == 1
      }

      expect latest.all(client => client.get("/cities").status() == 200)
      expect ended.all(client => client.get("/cities").status() == 401)
    }
  })
}

test "an idempotency key is its account's, whichever token it's sent with" {
  with_server(() => {
    body = `{"name":"spare","role":"driver"}`
    ada = scenes.add_account("ada", "manager").with_header("idempotency-key", "k")
    id = created_id(ada.post("/accounts", body))
    again = with_token("ada", admin().post("/accounts/2/token", "").text_at("token"))
    expect created_id(again.with_header("idempotency-key", "k").post("/accounts", body)) == id
    expect created_id(admin().with_header("idempotency-key", "k").post("/accounts", body)) != id
  })
}

pub fn account_body(role: Role) -> Text {
  json.object().put("name", "spare").put("role", role.name).finish()
}

test "only the admin adds a manager or a dispatcher, or issues one's token" {
  with_server(() => {
    ada = scenes.add_account("ada", "manager")
    others = [scenes.add_account("bola", "manager"), scenes.add_account("peju", "dispatcher")]
    listed = admin().get("/accounts").body
    expect ada.post("/accounts", account_body(:manager)).status() == 403
    expect ada.post("/accounts", account_body(:dispatcher)).status() == 403
    for (id, status) in [(3, 403), (4, 403), (1, 409), (999_999, 404)] {
      expect ada.post("/accounts/{id}/token", "").status() == status
    }

    expect ada.get("/accounts").body == listed
    expect others.all(client => client.get("/shipments").status() == 200)
  })
}

test "a manager who is shut out keeps only the drivers' tokens that they issued" {
  with_server(() => {
    ada = scenes.add_account("ada", "manager")
    driver = issue_token(ada, created_id(ada.post("/accounts", account_body(:driver))))
    renewed = issue_token(ada, 2)
    _ = issue_token(admin(), 2)
    expect ada.get("/cities").status() == 401 and renewed.get("/cities").status() == 401
    expect driver.get("/cities").status() == 200
    expect driver.get("/shipments").status() == 403
    expect driver.get("/reports/lanes").status() == 403
  })
}

// The first four accounts are as in AccountId, and the rest may be added along the way.
type AnyAccountId = Int where 1 <= it <= 6
type Move = add(Role) | take_token(AnyAccountId)

pub const priced_paths: List<Text> = [
  "/shipments", "/trips/1", "/reports/lanes", "/reports/customers", "/reports/totals",
]

fn expect_shut_out(client: TestClient) {
  for path in priced_paths { expect client.get(path).status() is 401 | 403 }
  expect client.post("/accounts", account_body(:driver)).status() is 401 | 403
  expect client.post("/accounts/2/token", "").status() is 401 | 403
}

test "whatever tokens a manager has collected, replacing theirs shuts them out" (moves: [Move; 5]) {
  with_server(() => {
    staff = Role.all.map(role => scenes.add_account(role.name, role.name))
    var held: List<TestClient> = [staff[Int(Role.manager)]]
    for move in moves {
      for client in copy held {
        id = match move {
          :take_token(id) => Int(id)
          :add(role) => {
            added = client.post("/accounts", account_body(role))
            if added.status() != 201 { continue }
            added.int_at("id")
          }
        }

        reply = client.post("/accounts/{id}/token", "")
        if reply.status() == 201 { held.push(with_token("user {id}", reply.text_at("token"))) }
      }
    }

    _ = issue_token(admin(), 4)
    for client in held { expect_shut_out(client) }
  })
}

test "a manager can't outrun the admin by replacing their own token at the same moment" {
  with_server(() => {
    ada = scenes.add_account("ada", "manager")
    (renewed, successor) = simulate(
      only: [],
      () => tasks.all(() => ada.post("/accounts/2/token", ""), () => issue_token(admin(), 2)),
    )

    expect_shut_out(ada)
    if renewed.status() != 401 { expect_shut_out(with_token("ada", renewed.text_at("token"))) }
    expect successor.get("/accounts").status() == 200
  })
}
