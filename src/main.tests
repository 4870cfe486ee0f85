import server/db { Schema }
import server/scenarios { anonymous }
import server/test_db
import ./scenes { add_account, admin, named }

with scenarios
with Keys, KeyChecks = scenes.server_keys()

pub fn with_server(scene: fn()) { test_db.run(main, database.Migrations.steps, scene) }

test "only managers hand out tokens, and a new token ends the last one" {
  with_server(() => {
    ada = add_account("ada", "dispatcher")
    expect anonymous().post("/cities", named("Lagos")).status() == 401
    expect ada.post("/cities", named("Lagos")).status() == 201
    expect ada.post("/accounts/2/token", "").status() == 403
    expect admin().post("/accounts/2/token", "").status() == 201
    expect ada.post("/cities", named("Kano")).status() == 401
  })
}

test "a city is registered once, however it's spelled" {
  with_server(() => {
    expect admin().post("/cities", named(" Lagos ")).text_at("name") == "Lagos"
    expect admin().post("/cities", named("LAGOS")).text_at("code") == "name_taken"
    expect admin().post("/cities", named("  ")).status() == 400
    expect add_account("musa", "driver").post("/cities", named("Kano")).status() == 403
  })
}
