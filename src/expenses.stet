// Fuel, tolls and waiting. Each is logged on a leg, by anyone who can reach that leg.
import error
import json { Json }
import sql { Row }
import server/db { Page, Tx }
import server/http { Created }
import server/row
import server/verbs { Verbs }
import ./access { Driver }
import ./directory { Truck }
import ./inputs { OnlyQuery, Paging }
import ./legs { Leg }
import ./settling
import ./tokens { Bearer }
import ./units { Kobo, KoboPerHour, Minutes }

pub fn add_routes(edit router: http.Router<Bearer>) {
  router.query("GET /legs/:id/expenses", list_expenses)
  router.change("POST /legs/:id/fuel", log_fuel)
  router.change("POST /legs/:id/tolls", log_toll)
  router.change("POST /legs/:id/waits", log_wait)
  router.change("DELETE /expenses/:id", delete_expense)
}

pub type Kind = fuel | toll | wait
pub Kind is Json
pub Kind is Row

// Only a wait has minutes, and only a wait at a customer's gate has a customer.
pub data Expense is Json, Row {
  id: Int,
  leg_id: Int,
  kind: Kind,
  kobo: Kobo,
  minutes: Minutes?,
  customer_id: Int?,
}

fn list_expenses(
  driver: Driver,
  edit tx: Tx,
  id: Int,
  _: OnlyQuery<Paging>,
  paging: Paging,
) -> Page<Expense> {
  leg = error.found(tx.find<Leg>(access.legs(driver), id))
  tx.page<Expense>(access.expenses(driver).where("leg_id = {leg.id}"), "id", paging.page())
}

data Receipt is Json { kobo: Kobo }

fn log_fuel(driver: Driver, edit tx: Tx, id: Int, receipt: Receipt) -> Created<Expense> {
  leg = error.found(tx.find<Leg>(access.legs(driver), id))
  add(driver, edit tx, leg, :fuel, receipt.kobo)
}

fn log_toll(driver: Driver, edit tx: Tx, id: Int, receipt: Receipt) -> Created<Expense> {
  leg = error.found(tx.find<Leg>(access.legs(driver), id))
  add(driver, edit tx, leg, :toll, receipt.kobo)
}

// A wait with no customer, as at a checkpoint or a fuel queue, is one of the trip's shared costs.
data Wait is Json { minutes: Minutes, customer_id: Int? = none }

fn log_wait(driver: Driver, edit tx: Tx, id: Int, wait: Wait) -> Created<Expense> {
  leg = error.found(tx.find<Leg>(access.legs(driver), id))
  if wait.customer_id is some(customer_id) { directory.check_customer(edit tx, customer_id) }
  truck = row.required(tx.find<Truck>(access.trucks(), leg.truck_id))
  kobo = waiting_cost(wait.minutes, truck.waiting_kobo_per_hour)
  add(driver, edit tx, leg, :wait, kobo, wait.minutes, wait.customer_id)
}

fn waiting_cost(minutes: Minutes, rate: KoboPerHour) -> Kobo {
  // It's the nearest kobo, and a half goes up.
  claim -30 < result * 60 - minutes * rate <= 30

  (minutes * rate + 30) / 60
}

fn add(
  driver: Driver,
  edit tx: Tx,
  leg: Leg,
  kind: Kind,
  kobo: Kobo,
  minutes: Minutes? = none,
  customer_id: Int? = none,
) -> Created<Expense> {
  expense = settling.change_log(edit tx, leg.stretch(), locked => locked.execute_one<Expense>("""
    insert into {access.expenses_to_edit(driver)}
      (leg_id, entered_by, kind, kobo, minutes, customer_id)
    values ({leg.id}, {access.account_id(driver)}, {kind}, {kobo}, {minutes}, {customer_id})
    returning *
    """))
  Created(row.required(expense))
}

fn delete_expense(driver: Driver, edit tx: Tx, id: Int) {
  expense = error.found(tx.find<Expense>(access.expenses(driver), id))
  deletable = access.expenses_to_edit(driver)
  if tx.find<Expense>(deletable, id) is none {
    fail error.forbidden(
      "A driver may delete only the expenses that they entered.",
      code: "entered_by_another",
    )
  }

  leg = row.required(tx.find<Leg>(access.legs(driver), expense.leg_id))
  settling.change_log(edit tx, leg.stretch(), locked => locked.delete(deletable, expense))
}
