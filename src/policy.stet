// The team's settings for judging pages.
import json { Json }
import sql { Row }
import server/db { Tx }
import server/http
import server/row
import server/verbs { Verbs }
import ./access { Lead, Teammate }
import ./interruptions { Gap }
import ./rest { Threshold }
import ./spans

pub fn add_routes(edit router: access.Router) {
  router.query("GET /policy", show_policy)
  router.change("PATCH /policy", change_policy)
}

pub type WeekendMinutes = Int where 1 <= it <= 2 * spans.minutes_per_day

pub data Policy is Json, Row {
  rest_threshold_minutes: Threshold,     // A shorter longest rest earns recovery time.
  merge_gap_minutes: Gap,                // Pages at most this far apart are one interruption.
  lost_weekend_minutes: WeekendMinutes,  // A weekend with this much interruption is lost.
}

pub fn load(edit tx: Tx) -> Policy {
  row.required(tx.one<Policy>("select * from {access.policy()}"))
}

fn show_policy(_: Teammate, edit tx: Tx) -> Policy { load(edit tx) }

fn change_policy(lead: Lead, edit tx: Tx, changes: http.Patch<Policy>) -> Policy {
  new = changes.applied_to(load(edit tx))
  tx.execute("""
    update {access.editable_policy(lead)} set
      rest_threshold_minutes = {new.rest_threshold_minutes},
      merge_gap_minutes = {new.merge_gap_minutes},
      lost_weekend_minutes = {new.lost_weekend_minutes}
    """)
  new
}
