// Engineers take time off against what they've been granted. No total is stored, so a balance can't
// drift from its grants and days off.
import error
import json { Json }
import sql { Row }
import server/db { Tx }
import server/verbs { Verbs }
import ./access { Lead, SelfOrLead }
import ./dates { Period, StoredDate }
import ./ledger { Balance, DayOff, Grant, MinutesOff }
import ./names { Name }

pub fn add_routes(edit router: access.Router) {
  router.query("GET /balances", list_balances)
  router.query("GET /engineers/:name/balance", balance_of)
  router.change("PUT /engineers/:name/time-off/:date", put_time_off)
  router.change("DELETE /engineers/:name/time-off/:date", delete_time_off)
}

data Totals is Json, Row {
  name: Text,
  granted_minutes: Int,
  taken_minutes: Int,
  balance_minutes: Int,
}

data Balances is Json { engineers: List<Totals> }

fn list_balances(lead: Lead, edit tx: Tx) -> Balances {
  engineers = tx.all<Totals>("""
    select engineer as name, sum(granted) as granted_minutes, sum(taken) as taken_minutes,
      sum(granted) - sum(taken) as balance_minutes
    from (
      select engineer, minutes as granted, 0 as taken from {access.all_grants(lead)}
      union all select engineer, 0, minutes from {access.all_time_off(lead)}) as entry
    group by engineer order by balance_minutes desc, engineer collate "C"
    """)
  Balances { engineers }
}

data StoredGrant is Row { period: Period, minutes: Int }

fn StoredGrant.grant(self) -> Grant {
  Grant { from: @period.first_date(), to: @period.last_date(), minutes: @minutes }
}

fn balance_of(caller: SelfOrLead, edit tx: Tx) -> Balance {
  grants = tx.all<StoredGrant>("""
    select first_day, end_day, minutes
    from {access.grants(caller)} join {access.closed_periods()}
      on first_day = recovery_grant.closing
    order by position
    """)
  time_off = tx.all<DayOff>("select * from {access.time_off(caller)} order by day")
  Balance(caller.engineer, grants.map(each => each.grant()), time_off)
}

data Wanted is Json { minutes: MinutesOff }

fn put_time_off(caller: SelfOrLead, edit tx: Tx, date: StoredDate, wanted: Wanted) -> Balance {
  claim before save(_, _, saved) {
    last ledger.Balance.judge(_, saved, caller.is_lead) returned :allowed
  }

  day = DayOff { date, minutes: wanted.minutes }
  match balance_of(caller, edit tx).judge(day, caller.is_lead) {
    :allowed => save(edit tx, caller, day)
    :needs_lead => fail error.forbidden("Only a lead may lower time off.")
    :overdraws =>
      fail error.conflict("That's more than the balance has left.", code: "insufficient_balance")
  }

  balance_of(caller, edit tx)
}

fn save(edit tx: Tx, caller: SelfOrLead, day: DayOff) {
  tx.execute("""
    insert into {access.time_off(caller)} (engineer, day, minutes)
    values ({caller.engineer}, {day.date}, {day.minutes})
    on conflict (engineer, day) do update set minutes = excluded.minutes
    """)
}

fn delete_time_off(lead: Lead, edit tx: Tx, name: Name, date: StoredDate) {
  tx.must_change("delete from {access.all_time_off(lead)} where engineer = {name} and day = {date}")
}
