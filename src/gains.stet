// What each load of a finished trip costs and gains, when return loads pay only for what they
// caused. Gains aren't saved, since they depend on prices, and a driver's request may settle a trip
// but mustn't read a price.
import json { Json }
import sql { Row }
import ./access { Charges, Shipments, Trips }

pub data Gain is Json, Row { shipment_id: Int, is_return: Bool, own_cost_kobo: Int, gain_kobo: Int }

// `has_return` says whether the shipment's trip had a return load.
pub data GainRow is Row {
  gain: Gain,
  price_kobo: Int,
  first_leg_id: Int,
  last_leg_id: Int,
  has_return: Bool,
}

// Returns a row for each shipment of those trips that are finished.
//
// The sum of a trip's gains is its `pool`. The main loads share that as costing.split would: each
// share is rounded toward 0, and the odd kobo go to those that lost the most, and then the
// earliest. The sums are of type numeric, so their products can't overflow.
pub fn on_trips(
  trips: sql.Rows<Trips>,
  charges: sql.Rows<Charges>,
  shipments: sql.Rows<Shipments>,
) -> sql.Rows<GainRow> {
  """
    select shipment_id, is_return, own_cost_kobo, price_kobo, first_leg_id, last_leg_id, has_return,
      (case when is_return then price_kobo - own_cost_kobo
        else sign(pool) * (share + (turn <= odd_kobo)::int) end)::bigint as gain_kobo
    from (
      select *, abs(pool) - sum(share) over (partition by trip_id) as odd_kobo,
        row_number() over (partition by trip_id order by lost desc, shipment_id) as turn
      from (
        select *, div(abs(pool) * main_kg_km, trip_kg_km) as share,
          mod(abs(pool) * main_kg_km, trip_kg_km) as lost
        from (
          select *, bool_or(is_return) over its_trip as has_return,
            sum(main_kg_km) over its_trip as trip_kg_km,
            sum(case when is_return then price_kobo - own_cost_kobo else 0 end) over its_trip as pool
          from (
            select trip_id, shipment_id, charge.is_return, main_kg_km, price_kobo, first_leg_id,
              last_leg_id, own_road_kobo + gate_kobo as own_cost_kobo
            from {charges}
              join {trips} on trip.id = charge.trip_id
              join {shipments} on shipment.id = charge.shipment_id
          ) costed
          window its_trip as (partition by trip_id)
        ) pooled
      ) rounded
    ) ordered
    """
}
