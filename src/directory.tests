import keys { KeyChecks }
import server/scenarios
import ./scenes { admin, created_id, lagos, truck_body, with_fleet }

with scenarios
with Keys, KeyChecks = scenes.server_keys()

test "a plate that's pasted with a no-break space or a typeset hyphen is the same truck" {
  with_fleet(() => {
    _ = created_id(admin().post("/trucks", truck_body("KJA-123-XA", lagos)))
    for plate in [
      "KJA\u{a0}123XA",
      "KJA\u{2011}123\u{2011}XA",
      "KJA \u{2013} 123XA",
      "KJA\t123XA",
    ] {
      expect admin().post("/trucks", truck_body(plate, lagos)).status() == 409
      expect admin().put("/trucks/1", truck_body(plate, lagos)).status() == 409
    }
  })
}

// Every character that Unicode lists as a space or a dash.
pub fn separators() -> List<Char> {
  var all = List<Char>()
  for name in ["White_Space", "Dash_Punctuation"] {
    for range in (unicode.property_ranges(name) else panic("Unicode has it")).chunks(2) {
      for code in range[0]..=range[1] { all.push(Char.of(u32(code)) else panic("it's listed")) }
    }
  }

  all
}

test "a plate ignores every space and dash, and no other character" {
  ignored = Set.of(separators())
  for code in 0..0x2_0000 {
    c = Char.of(u32(code)) else continue
    expect (plate_key("KJA{c}123") == plate_key("kja123")) == ignored.has(c)
  }
}
