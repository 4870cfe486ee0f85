// The things that logs and shipments refer to. They're registered once and then named by id, so
// that a second spelling can't split a lane's figures in two.
import error
import json { Json }
import sql { Row }
import unicode
import server/db { Page, Tx }
import server/http { Created, SignedIn }
import server/row_ids { Id }
import server/verbs { Verbs }
import ./access { Cities, Dispatcher }
import ./inputs { Name, Paging }

pub fn add_routes(edit router: http.Router<Text>) { router.change("POST /cities", add_city) }

data Named is Json { name: Name }

data City is Json, Row { id: Id<Cities>, name: Text }

fn add_city(dispatcher: Dispatcher, edit tx: Tx, new: Named) -> Created<City> {
  added = tx.execute_one<City>("""
    insert into {access.cities_to_edit(dispatcher)} (name, name_key)
    values ({unicode.trim(new.name)}, {unicode.name_key(new.name)})
    on conflict (name_key) do nothing returning *
    """)
  Created(added else fail error.conflict("That city is already registered.", code: "name_taken"))
}
