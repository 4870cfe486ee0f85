import keys { KeyChecks }
import server/scenarios
import ./scenes { admin, with_server }

with scenarios
with Keys, KeyChecks = scenes.server_keys()

test "the admin gets no second token, since that wouldn't end the first" {
  with_server(() => {
    reply = admin().post("/accounts/1/token", "")
    expect reply.status() == 409 and reply.text_at("code") == "admin_token"
    expect admin().get("/accounts").status() == 200
  })
}
