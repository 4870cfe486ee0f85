// What a monitor sees at /healthz.
import keys { KeyChecks }
import server/scenarios { Reply, anonymous, set_peer, wait }
import ./scenes { with_server }

with scenarios
with Keys, KeyChecks = scenes.server_keys()

fn probe() -> Reply { anonymous().with_timeout(5s).get("/healthz") }

fn expect_ok() {
  reply = probe()
  expect reply.status() == 200 and reply.body == "ok"
}

test "the health check fails while the database is down, and passes once it's back" {
  with_server(() => {
    expect_ok()
    set_peer("sql", :down)
    wait(10s)
    expect probe().status() == 503

    set_peer("sql", :ok)
    wait(10s)
    expect_ok()
  })
}
