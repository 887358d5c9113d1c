// One engineer's recovery time: what they were granted, what they took, and what they may take.
import json { Json }
import sql { Row }
import time { Date }
import ./spans

// A closing's grant, or a correction of one, which may be negative.
pub data Grant is Json { from: Date, to: Date, minutes: Int }

pub type MinutesOff = Int where 1 <= it <= spans.minutes_per_day

pub data DayOff is Json { date: Date, minutes: MinutesOff }
pub DayOff is Row { date as "day" }

pub type Balance {
  name: Text,
  granted_minutes: Int,
  taken_minutes: Int,
  balance_minutes: Int,
  grants: List<Grant>,
  time_off: List<DayOff>,
}
  claim @granted_minutes == @grants.sum(grant => grant.minutes)
  claim @taken_minutes == @time_off.sum(day => day.minutes)
  claim @balance_minutes == @granted_minutes - @taken_minutes

pub Balance is Json

pub fn Balance.new(name: Str, take grants: List<Grant>, take time_off: List<DayOff>) -> Balance {
  claim result.name == name and result.grants == old grants and result.time_off == old time_off

  granted_minutes = grants.sum(grant => grant.minutes)
  taken_minutes = time_off.sum(day => day.minutes)
  Balance {
    name,
    granted_minutes,
    taken_minutes,
    balance_minutes: granted_minutes - taken_minutes,
    grants,
    time_off,
  }
}

fn Balance.taken_on(self, date: Date) -> Int {
  @time_off.sum(day => if day.date == date { day.minutes } else { 0 })
}

// What would be left if this replaced whatever they take on its date.
spec fn Balance.left_after(self, wanted: DayOff) -> Int {
  @grants.sum(grant => grant.minutes)
    - @time_off.sum(day => if day.date == wanted.date { 0 } else { day.minutes })
    - wanted.minutes
}

pub type Verdict = allowed | needs_lead | overdraws

// Decides whether what they take on a date may be set to this.
pub fn Balance.judge(self, wanted: DayOff, is_lead: Bool) -> Verdict {
  spec left = @left_after(wanted)
  claim (result == :overdraws) == (left < @balance_minutes and left < 0)
  claim (result == :needs_lead) == (left > @balance_minutes and not is_lead)

  // Time off never takes anyone below zero, or further below it. And without a lead, nobody wins
  // back time that they've taken.
  claim if result == :allowed { left >= min(@balance_minutes, 0) }
  claim if result == :allowed and not is_lead { left <= @balance_minutes }

  extra = wanted.minutes - @taken_on(wanted.date)
  if extra < 0 and not is_lead { return :needs_lead }
  if extra > 0 and extra > @balance_minutes { return :overdraws }
  :allowed
}
