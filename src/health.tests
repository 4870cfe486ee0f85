// What a monitor sees at /healthz.
import keys { KeyChecks }
import tasks
import server/db
import server/scenarios { PeerResponse, Reply, anonymous, set_peer, wait }
import server/test_db
import ./scenes { admin, with_server }

with scenarios
with Keys, KeyChecks = scenes.server_keys()

fn probe() -> Reply { anonymous().with_timeout(5s).get("/healthz") }

fn expect_ok() {
  reply = probe()
  expect reply.status() == 200 and reply.body == "ok"
}

test "the health check fails while the database is down, and passes once it's back" {
  with_server(() => {
    expect_ok()
    set_peer("sql", :down)
    wait(10s)
    expect probe().status() == 503

    set_peer("sql", :ok)
    wait(10s)
    expect_ok()
  })
}

test "the health check follows any outage within 10 seconds, and tells nothing else" {
  (fault, length) = (each(PeerResponse.down, :stall, :drop), each(0s, 1h))
  with_server(() => {
    // This leaves the server with many open connections.
    _ = tasks.map_index(20, _ => admin().get("/trips/1"))
    for _ in 0..2 {
      expect_ok()
      set_peer("sql", fault)
      wait(5s)
      for pause in [length, 0s] {
        reply = probe()
        expect reply.status() == 503
        expect reply.body == `{"error":"it can't be done now"}`
        wait(pause)
      }

      set_peer("sql", :ok)
      wait(10s)
    }

    expect_ok()
  })
}

test "the health check passes within 10 seconds of a failover, which silences every connection" {
  with_server(() => {
    _ = tasks.map_index(20, _ => admin().get("/trips/1"))
    expect_ok()
    scenarios.silence_connections("sql")
    wait(10s)
    expect_ok()
  })
}

test "requests that hold all of the server's connections aren't an outage" {
  with_server(() => {
    var patient = test_db.of_scene()
    patient.idle_transaction_timeout = none
    _ = tasks.all(
      () => with db.Pool = db.new_pool(), db.Db = patient {
        db.transaction_no_retry(tx => {
          _ = tx.execute_and_count("lock table city")
          wait(20s)
        })
      },
      () => {
        wait(1s)
        tasks.map_index(60, _ => admin().get("/cities"))
      },
      () => {
        wait(10s)
        expect_ok()
      },
    )
  })
}
