// The tables, and the rules that the database keeps whichever route writes to them.
import server/db
import server/db_rules
import server/idempotency_sql

pub type Migrations {}

// At startup the server runs any of these that it hasn't run before. To change a table, add a step
// at the end, and never edit one that has run.
pub Migrations is db.Schema {
  steps = [
    // Another app has another id, so neither starts on the other's database.
    db.app_id("6f6a4ef4c53ef2ef"),
    idempotency_sql.create_table,
    db.step(
      "create_account",
      """
        create table account (
          id bigserial primary key,
          name text not null,
          role text not null,
          token_hash bytea unique);
        insert into account (name, role) values ('admin', 'manager')
        """,
    ),
    db.step(
      "create_city",
      """
        create table city (
          id bigserial primary key,
          name text not null,
          name_key text not null unique)
        """,
    ),
    db.step(
      "create_customer",
      """
        create table customer (
          id bigserial primary key,
          name text not null,
          name_key text not null unique)
        """,
    ),
    db.step(
      "create_truck",
      """
        create table truck (
          id bigserial primary key,
          plate text not null,
          plate_key text not null unique,
          home_city_id bigint not null references city,
          waiting_kobo_per_hour bigint not null check (waiting_kobo_per_hour >= 0))
        """,
    ),
    db.step(
      "create_leg",
      """
        create table leg (
          id bigserial primary key,
          truck_id bigint not null references truck,
          logged_by bigint not null references account,
          from_city_id bigint not null references city,
          to_city_id bigint not null references city,
          km integer not null check (km > 0),
          departed_at timestamptz not null,
          arrived_at timestamptz not null check (arrived_at > departed_at),
          constraint one_leg_at_a_time exclude using gist (
            int8range(truck_id, truck_id, '[]') with &&, tstzrange(departed_at, arrived_at) with &&));
        create index leg_by_truck on leg (truck_id, departed_at);
        create index leg_by_author on leg (logged_by, departed_at, id);
        create index leg_by_time on leg (departed_at, id)
        """,
    ),
    db.step(
      "create_expense",
      """
        create table expense (
          id bigserial primary key,
          leg_id bigint not null references leg,
          kind text not null check (kind in ('fuel', 'toll', 'wait')),
          kobo bigint not null check (kobo >= 0),
          minutes integer check ((minutes is not null) = (kind = 'wait')),
          customer_id bigint references customer check (customer_id is null or kind = 'wait'));
        create index expense_by_leg on expense (leg_id, id)
        """,
    ),
    db.step(
      "create_shipment",
      """
        create table shipment (
          id bigserial primary key,
          customer_id bigint not null references customer,
          first_leg_id bigint not null references leg,
          last_leg_id bigint not null references leg,
          weight_kg integer not null check (weight_kg > 0),
          price_kobo bigint not null check (price_kobo >= 0));
        create index shipment_by_customer on shipment (customer_id, id);
        create index shipment_by_first_leg on shipment (first_leg_id);
        create index shipment_by_last_leg on shipment (last_leg_id)
        """,
    ),
    db.step(
      "create_trip",
      """
        create table trip (
          id bigint primary key,
          truck_id bigint not null references truck,
          started_at timestamptz not null,
          ended_at timestamptz not null,
          is_finished boolean not null,
          km integer not null,
          empty_km integer not null check (empty_km between 0 and km),
          cost_kobo bigint not null);
        create index trip_by_truck_start on trip (truck_id, started_at);
        create index trip_by_truck_end on trip (truck_id, ended_at);
        create index trip_by_start on trip (started_at, id);
        alter table leg add trip_id bigint references trip deferrable initially deferred;
        create index leg_by_trip on leg (trip_id)
        """,
    ),
    // These two refuse a route that adds a leg or changes an amount, and forgets to settle it. They
    // don't notice a new distance, city, time or weight.
    db_rules.always("leg_is_in_a_trip", "leg", "trip_id is not null"),
    db_rules.always(
      "trip_costs_its_expenses",
      "trip",
      """
        cost_kobo = (
          select coalesce(sum(expense.kobo), 0) from leg join expense on expense.leg_id = leg.id
          where leg.trip_id = trip.id)
        """,
    ),
    db.step(
      "create_charge",
      """
        create table charge (
          id bigserial primary key,
          trip_id bigint not null references trip on delete cascade,
          shipment_id bigint unique references shipment deferrable initially deferred,
          customer_id bigint references customer,
          road_kobo bigint not null,
          empty_kobo bigint not null check (empty_kobo between 0 and road_kobo),
          gate_kobo bigint not null check (gate_kobo >= 0),
          constraint gate_has_a_customer check (gate_kobo = 0 or customer_id is not null));
        create index charge_by_trip on charge (trip_id)
        """,
    ),
    db_rules.always(
      "only_finished_trips_are_charged",
      "trip",
      "is_finished = exists (select 1 from charge where trip_id = trip.id)",
    ),
    db_rules.always(
      "finished_trip_is_charged_in_full",
      "trip",
      """
        not is_finished
          or cost_kobo = (select sum(road_kobo + gate_kobo) from charge where trip_id = trip.id)
        """,
    ),
    db_rules.on_update(
      "home_is_fixed_once_driven",
      "truck",
      "new.home_city_id = old.home_city_id or not exists (select 1 from leg where truck_id = new.id)",
      message: "A truck's home can't change once it has legs, since its trips were grouped by it.",
    ),
    // Yard moves were saved as trips of their own. This lists the parts of the logs that may have
    // one, 200 legs at a time, for settling.catch_up. An older build would split them off again.
    db.step(
      "create_stale_stretch",
      """
        create table stale_stretch (
          id bigserial primary key,
          truck_id bigint not null references truck,
          started_at timestamptz not null,
          ended_at timestamptz not null);
        insert into stale_stretch (truck_id, started_at, ended_at)
        select truck_id, min(departed_at), max(arrived_at)
        from (
          select *, row_number() over (partition by truck_id order by departed_at) / 200 as batch
          from leg) leg
        group by truck_id, batch having bool_or(from_city_id = to_city_id)
        order by truck_id, batch
        """,
    ).block_rollback(),
    // The most legs and expenses that any of a truck's trips had once its yard moves were added.
    // At this point, a yard move is a finished trip of one empty leg.
    db.step(
      "add_largest_old_trip",
      """
        alter table truck add old_trip_legs integer not null default 0,
          add old_trip_expenses integer not null default 0;
        with old_trip as (
          select trip.truck_id, started_at, count(distinct leg.id) as legs, count(expense.id) as expenses,
            is_finished and empty_km = trip.km and count(distinct leg.id) = 1 as is_yard_move
          from trip join leg on leg.trip_id = trip.id left join expense on expense.leg_id = leg.id
          group by trip.id
        ), numbered as (
          select *, count(*) filter (where not is_yard_move)
            over (partition by truck_id order by started_at desc) as new_trip
          from old_trip
        ), joined as (
          select truck_id, sum(legs) as legs, sum(expenses) as expenses
          from numbered group by truck_id, new_trip
        )
        update truck set old_trip_legs = legs, old_trip_expenses = expenses
        from (select truck_id, max(legs) as legs, max(expenses) as expenses from joined group by truck_id) most
        where most.truck_id = truck.id
        """,
    ),
    // A trip's sum can be right while a charge is missing, or is the wrong party's. So its charges
    // must list just its shipments, and give each customer just their waits. These are one rule,
    // since each rule that reads these tables slows every write.
    db_rules.always(
      "charges_go_to_the_right_payers",
      "trip",
      """
        not is_finished or (
          array(
            select array[shipment.id, shipment.customer_id]
            from leg join shipment on shipment.first_leg_id = leg.id
            where leg.trip_id = trip.id order by shipment.id)
          = array(
            select array[shipment_id, customer_id] from charge
            where trip_id = trip.id and shipment_id is not null order by shipment_id)
          and array(
            select array[expense.customer_id, sum(expense.kobo)]
            from leg join expense on expense.leg_id = leg.id
            where leg.trip_id = trip.id and expense.customer_id is not null and expense.kobo > 0
            group by expense.customer_id order by expense.customer_id)
          = array(
            select array[customer_id, sum(gate_kobo)] from charge
            where trip_id = trip.id and gate_kobo > 0 group by customer_id order by customer_id))
        """,
    ).ignorable(),
    // The admin's token is a setting. A stored one would be a second, which outlasts a change to
    // that.
    db.step(
      "admin_has_no_stored_token",
      """
        update account set token_hash = null where id = 1;
        alter table account add constraint admin_has_no_stored_token
          check (id <> 1 or token_hash is null)
        """,
    ).ignorable(),
    // Plates' keys kept any space or dash but the two in ASCII. If that let a truck be registered
    // twice, one record gets the new key, and the other keeps its old one.
    db.step(
      "drop_dashes_from_plate_keys",
      """
        with rekeyed as (
          select min(id) as id, regexp_replace(plate_key,
            '[\\t-\\r\\u0085\\u00a0\\u1680\\u2000-\\u200a\\u2028\\u2029\\u202f\\u205f\\u3000'
              || '\\u058a\\u05be\\u1400\\u1806\\u2010-\\u2015\\u2e17\\u2e1a\\u2e3a\\u2e3b\\u2e40\\u2e5d'
              || '\\u301c\\u3030\\u30a0\\ufe31\\ufe32\\ufe58\\ufe63\\uff0d\\U00010d6e\\U00010ead]',
            '', 'g') as new_key
          from truck group by new_key
        )
        update truck set plate_key = new_key from rekeyed
        where rekeyed.id = truck.id and new_key not in (select plate_key from truck)
        """,
    ).ignorable(),
    // Names and plates that were saved as different may now match, so their keys can't be unique.
    // These rules let such a record keep what it has, and give no other a key that's taken. An
    // older build would save keys of the old kind, and let any manager issue any token.
    db.step(
      "let_old_city_keys_match",
      """
        alter table city drop constraint city_name_key_key;
        create index city_by_key on city (name_key)
        """,
    ).block_rollback(),
    db_rules.on_insert(
      "new_city_has_a_free_name",
      "city",
      "not exists (select 1 from city where name_key = new.name_key and id <> new.id)",
      message: "That city is already registered.",
    ),
    db_rules.on_update(
      "city_changes_to_a_free_name",
      "city",
      """
        new.name = old.name
          or not exists (select 1 from city where name_key = new.name_key and id <> new.id)
        """,
      message: "That city is already registered.",
    ),
    db.step(
      "let_old_customer_keys_match",
      """
        alter table customer drop constraint customer_name_key_key;
        create index customer_by_key on customer (name_key)
        """,
    ).block_rollback(),
    db_rules.on_insert(
      "new_customer_has_a_free_name",
      "customer",
      "not exists (select 1 from customer where name_key = new.name_key and id <> new.id)",
      message: "That name is already registered.",
    ),
    db_rules.on_update(
      "customer_changes_to_a_free_name",
      "customer",
      """
        new.name = old.name
          or not exists (select 1 from customer where name_key = new.name_key and id <> new.id)
        """,
      message: "That name is already registered.",
    ),
    db.step(
      "let_old_truck_keys_match",
      """
        alter table truck drop constraint truck_plate_key_key;
        create index truck_by_key on truck (plate_key)
        """,
    ).block_rollback(),
    db_rules.on_insert(
      "new_truck_has_a_free_plate",
      "truck",
      "not exists (select 1 from truck where plate_key = new.plate_key and id <> new.id)",
      message: "That truck is already registered.",
    ),
    db_rules.on_update(
      "truck_changes_to_a_free_plate",
      "truck",
      """
        new.plate = old.plate
          or not exists (select 1 from truck where plate_key = new.plate_key and id <> new.id)
        """,
      message: "That truck is already registered.",
    ),
    db.step(
      "add_shipment_return_fields",
      """
        alter table shipment add is_return boolean,
          add detour_km integer not null default 0 check (detour_km >= 0)
        """,
    ),
    // Saved charges get their own shares from settling.catch_up, before the server listens. The
    // columns keep no default, so an older build that's still running can't save a charge without
    // one.
    db.step(
      "add_own_shares",
      """
        alter table charge add is_return boolean not null default false,
          add own_road_kobo bigint not null default 0 check (own_road_kobo >= 0),
          add main_kg_km bigint not null default 0;
        alter table charge alter is_return drop default, alter own_road_kobo drop default,
          alter main_kg_km drop default;
        insert into stale_stretch (truck_id, started_at, ended_at)
        select truck_id, min(departed_at), max(arrived_at)
        from (
          select *, row_number() over (partition by truck_id order by departed_at) / 200 as batch
          from leg) leg
        where exists (select 1 from shipment where first_leg_id = leg.id)
        group by truck_id, batch order by truck_id, batch
        """,
    ).block_rollback(),
    // Saved expenses are left with none. An older build would let a driver delete anyone's.
    db.step("add_expense_author", "alter table expense add entered_by bigint references account")
      .block_rollback(),
  ]
}
