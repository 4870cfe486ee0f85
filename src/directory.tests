import keys { KeyChecks }
import tasks
import server/scenarios { Reply }
import server/test_db
import ./scenes {
  add_account, admin, buy_fuel, created_id, drive, kano, lagos, lane_profit, log_haul, named,
  truck_body, with_fleet, with_server,
}

with scenarios
with Keys, KeyChecks = scenes.server_keys()

// ## Registering and correcting

test "a city or a customer is registered once, however it's spelled" {
  with_server(() => {
    musa = add_account("musa", "driver")
    for path in ["/cities", "/customers"] {
      expect admin().post(path, named(" Lagos ")).text_at("name") == "Lagos"
      expect admin().post(path, named("LAGOS")).text_at("code") == "name_taken"
      expect admin().post(path, named("  ")).status() == 400
      expect musa.post(path, named("Kano")).status() == 403
      expect musa.get(path).int_at("items.size") == 1
    }
  })
}

test "a manager registers each truck once, and sets its waiting rate" {
  with_server(() => {
    ada = add_account("ada", "dispatcher")
    home = created_id(ada.post("/cities", named("Lagos")))
    expect ada.post("/trucks", truck_body("KJA-123-XA", home)).status() == 403
    expect admin().post("/trucks", truck_body("KJA-123-XA", 99)).text_at("field") == "home_city_id"
    id = created_id(admin().post("/trucks", truck_body("KJA-123-XA", home)))
    expect admin().post("/trucks", truck_body("kja 123xa", home)).text_at("code") == "plate_taken"

    // An unregistered home is refused ahead of a taken plate.
    both = admin().post("/trucks", truck_body("KJA-123-XA", 99))
    expect both.status() == 400 and both.text_at("field") == "home_city_id"

    rate = truck_body("KJA-123-XA", home, rate: 9000)
    expect ada.put("/trucks/{id}", rate).status() == 403
    expect admin().put("/trucks/{id}", rate).status() == 200
    expect ada.get("/trucks").int_at("items.0.waiting_kobo_per_hour") == 9000
  })
}

test "a misspelled name can be corrected, but not to one that's taken" {
  with_fleet(() => {
    for (path, taken) in [("/cities", "kano"), ("/customers", "FLOUR CO")] {
      expect admin().put("{path}/1", named("Eko")).text_at("name") == "Eko"
      expect admin().post(path, named("eko")).status() == 409
      expect admin().put("{path}/1", named(taken)).status() == 409
    }
  })
}

test "a truck's home can be corrected until it has a leg" {
  with_fleet(() => {
    expect admin().put("/trucks/1", truck_body("T1", kano)).int_at("home_city_id") == kano
    _ = drive(admin(), kano, lagos, hour: 0)
    expect admin().put("/trucks/1", truck_body("T1", lagos)).status() == 409
    expect admin().put("/trucks/1", truck_body("T2", kano)).status() == 409
  })
}

test "a truck moves to another base as a new record, and the old one keeps its trips" {
  with_fleet(() => {
    _ = buy_fuel(admin(), log_haul(admin()).0, 80_000_000)
    expect admin().put("/trucks/1", truck_body("T1", kano)).status() == 409
    expect admin().put("/trucks/1", truck_body("T1 old", lagos)).status() == 200
    moved = created_id(admin().post("/trucks", truck_body("T1", kano)))
    _ = drive(admin(), kano, lagos, hour: 192, truck: moved)
    _ = drive(admin(), lagos, kano, hour: 216, truck: moved)
    for truck in [1, moved] {
      listed = admin().get("/trips?truck_id={truck}")
      expect listed.int_at("items.size") == 1 and listed.json_at("items.0.is_finished") == "true"
    }

    expect admin().get("/reports/lanes").int_at("items.0.shipments") == 1
    expect lane_profit() == 40_000_000
  })
}

// ## Which spellings match

test "a plate that's pasted with a no-break space or a typeset hyphen is the same truck" {
  with_fleet(() => {
    _ = created_id(admin().post("/trucks", truck_body("KJA-123-XA", lagos)))
    for plate in [
      "KJA\u{a0}123XA",
      "KJA\u{2011}123\u{2011}XA",
      "KJA \u{2013} 123XA",
      "KJA\t123XA",
    ] {
      expect admin().post("/trucks", truck_body(plate, lagos)).status() == 409
      expect admin().put("/trucks/1", truck_body(plate, lagos)).status() == 409
    }
  })
}

// Every character that Unicode lists under any of these properties.
fn chars_with(properties: [Str]) -> List<Char> {
  var all = List<Char>()
  for name in properties {
    for range in (unicode.property_ranges(name) else panic("Unicode has it")).chunks(2) {
      for code in range[0]..=range[1] { all.push(Char.of(u32(code)) else panic("it's listed")) }
    }
  }

  all
}

pub fn ignored_in_plates() -> List<Char> { chars_with(["White_Space", "Dash_Punctuation", "Cf"]) }

test "a plate ignores every space, dash and invisible character, and no other" {
  ignored = Set.of(ignored_in_plates())
  for code in 0..0x11_0000 {
    c = Char.of(u32(code)) else continue
    expect (plate_key("KJA{c}123") == plate_key("kja123")) == ignored.has(c)
  }
}

test "a name ignores every invisible character and extra space, and nothing else" {
  (invisible, spaces) = (Set.of(chars_with(["Cf"])), Set.of(chars_with(["White_Space"])))
  for code in 0..0x11_0000 {
    c = Char.of(u32(code)) else continue
    key = name_key("{c}A{c}{c}B{c}")
    expect (key == "ab") == invisible.has(c)
    expect (key == "a b") == spaces.has(c)
  }
}

test "a name that's pasted with other spaces or invisible characters is the same name" {
  path = each("/cities", "/customers")
  with_server(() => {
    first = created_id(admin().post(path, named("Port Harcourt")))
    second = created_id(admin().post(path, named("Onne")))
    for name in [
      "Port  Harcourt",
      "port\u{a0}harcourt",
      "Port Harcourt\u{200b}",
      "\u{200e}Port Harcourt",
      "Port Har\u{ad}court",
      "Port \u{200b} Harcourt",
      "\u{feff} Port Harcourt",
    ] {
      added = admin().post(path, named(name))
      expect added.status() == 409 and added.text_at("code") == "name_taken"
      expect admin().put("{path}/{second}", named(name)).status() == 409
    }

    expect admin().put("{path}/{first}", named("PORT HARCOURT")).status() == 200
    for name in ["\u{200b}", "\u{200b} \u{2060}"] {
      expect admin().post(path, named(name)).status() == 400
      expect admin().put("{path}/{second}", named(name)).status() == 400
    }

    for name in ["Port-Harcourt", "PortHarcourt", "Oyo", "\u{1ecc}y\u{1ecd}"] {
      expect admin().post(path, named(name)).status() == 201
    }

    expect admin().post(path, named("O\u{323}yo\u{323}")).status() == 409
  })
}

test "a plate that's pasted with an invisible character is the same truck" {
  with_fleet(() => {
    _ = created_id(admin().post("/trucks", truck_body("KJA-123-XA", lagos)))
    for (plate, status) in [
      ("KJA-123-XA\u{200b}", 409),
      ("\u{200e}kja 123 xa", 409),
      ("---", 400),
      ("\u{200b}", 400),
    ] {
      expect admin().post("/trucks", truck_body(plate, lagos)).status() == status
      expect admin().put("/trucks/1", truck_body(plate, lagos)).status() == status
    }
  })
}

// ## All three lists

pub table Listing | path: Str    | field: Str {
  cities          | "/cities"    | "name"
  customers       | "/customers" | "name"
  trucks          | "/trucks"    | "plate"
}

// Registers the name, or gives it to the record with that id.
pub fn Listing.send(self, name: Str, id: Int? = none) -> Reply {
  body = if self == :trucks { truck_body(name, lagos) } else { named(name) }
  if id is some(n) { admin().put("{@path}/{n}", body) } else { admin().post(@path, body) }
}

// Saves a record straight to the database, under the key that the first version gave it, and
// returns its id. That's none if the first version's unique key refused it.
pub fn Listing.insert(self, name: Str) -> Int? {
  key = unicode.name_key(name)
  with db.Pool = db.new_pool(), db.Db = test_db.of_scene() {
    match self {
      :cities => db.execute_one<Int>("""
        insert into city (name, name_key) values ({name}, {key}) on conflict do nothing returning id
        """)
      :customers => db.execute_one<Int>("""
        insert into customer (name, name_key) values ({name}, {key})
        on conflict do nothing returning id
        """)
      :trucks => db.execute_one<Int>("""
        insert into truck (plate, plate_key, home_city_id, waiting_kobo_per_hour)
        values ({name}, {key.replace("-", "").replace(" ", "")}, 1, 0)
        on conflict do nothing returning id
        """)
    }
  }
}

// Each row is one name, or one plate, in five spellings.
pub const spellings: [[Str; 5]; 2] = [
  [
    "Port Harcourt",
    "Port  Harcourt",
    "port\u{a0}harcourt",
    "\u{feff} Port Har\u{ad}court",
    "PORT \u{200b} HARCOURT \u{e0001}",
  ],
  [
    "\u{1ecc}y\u{1ecd}",
    "O\u{200d}\u{323}yo\u{323}",  // The invisible character parts a letter from its dot.
    "\u{1ecd}y\u{1ecd}\u{200b}",
    "\u{2060}\u{3000}\u{1ecc}Y\u{1ecc}",
    "o\u{323}\u{200e}yo\u{200e}\u{323}",
  ],
]

test "when several requests want one name at once, just one gets it" {
  listing = each(Listing.all)
  with_fleet(() => {
    ids: [Int?; 4] = [none, none, 1, 2]
    statuses = simulate(
      only: [],
      () => tasks.map_index(4, i => listing.send(spellings[0][i], ids[i]).status()),
    )

    expect statuses.sorted() is [200 | 201, 409, 409, 409]
    expect admin().get(listing.path).body.lower_ascii().count("port") == 1
  })
}

test "a taken name is refused in the same words for a correction, but without a code" {
  (listing, words, code) = each(
    (Listing.cities, "That city is already registered.", "name_taken"),
    (Listing.customers, "That name is already registered.", "name_taken"),
    (Listing.trucks, "That truck is already registered.", "plate_taken"),
  )
  with_fleet(() => {
    _ = created_id(listing.send("Onne"))
    eleme = created_id(listing.send("Eleme"))
    (added, corrected) = (listing.send("ONNE"), listing.send("ONNE", eleme))
    expect added.status() == 409 and added.text_at("error") == words
    expect added.text_at("code") == code
    expect corrected.status() == 409
    expect corrected.body == json.object().put("error", words).finish()
    expect listing.send("ONNE", id: 99).status() == 404
  })
}

test "an invisible character that's outside category Cf makes a different name" {
  listing = each(Listing.all)
  with_fleet(() => {
    for name in ["Onne", "Onne\u{fe0f}", "Onne\u{34f}"] {
      expect listing.send(name).status() == 201
    }
  })
}

test "the database refuses a taken key from any program" {
  listing = each(Listing.all)
  with_fleet(() => {
    _ = created_id(listing.send("Onne"))
    expect listing.insert("ONNE") fails error.Error { status: 409, .. }
  })
}
