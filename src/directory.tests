import keys { KeyChecks }
import server/scenarios
import ./scenes { admin, created_id, lagos, truck_body, with_fleet }

with scenarios
with Keys, KeyChecks = scenes.server_keys()

test "a plate that's pasted with a no-break space or a typeset hyphen is the same truck" {
  with_fleet(() => {
    _ = created_id(admin().post("/trucks", truck_body("KJA-123-XA", lagos)))
    for plate in [
      "KJA\u{a0}123XA",
      "KJA\u{2011}123\u{2011}XA",
      "KJA \u{2013} 123XA",
      "KJA\t123XA",
    ] {
      expect admin().post("/trucks", truck_body(plate, lagos)).status() == 409
      expect admin().put("/trucks/1", truck_body(plate, lagos)).status() == 409
    }
  })
}
