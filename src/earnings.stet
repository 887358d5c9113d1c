// What a team's report gives each engineer, set beside what they've been granted for its dates.
import json { Json }
import sql { Row }
import ./burden { Summary }
import ./calendar { Calendar }
import ./dates { Period }
import ./history { History }
import ./team_report

pub type Earnings { recovery_minutes: Map<Text, Int>, pub readonly without_routine: List<Text> }

pub fn Earnings.new(calendars: Map<Text, Calendar>, past: History, period: Period) -> Earnings {
  // It's the recovery time of that engineer's own nights, under the history's policy.
  spec workloads = past.assign().workloads
  claim every name, minutes in result.recovery_minutes {
    team_report.burden_of(name, calendars, workloads, past.policy, period) is some(total)
      and minutes == total.recovery_minutes
  }

  // Nobody who earned any is left out.
  claim every name, _ in workloads {
    if team_report.burden_of(name, calendars, workloads, past.policy, period) is some(total)
        and total.recovery_minutes != 0 {
      result.recovery_minutes.has(name)
    }
  }

  report = team_report.make(calendars, past, period)
  Earnings {
    recovery_minutes: recovery_by_name(report.engineers),
    without_routine: report.engineers_without_routine.map(each => copy each.name),
  }
}

fn recovery_by_name(rows: [Summary]) -> Map<Text, Int> {
  claim every row in rows { result.has(row.name) }
  claim every name, minutes in result {
    any row in rows { row.name == name and row.total.recovery_minutes == minutes }
  }

  Map.of(rows, row => (copy row.name, row.total.recovery_minutes))
}

// Returns none if their nights aren't known.
pub fn Earnings.of(self, name: Str) -> Int? {
  if @without_routine.has(name) { return none }
  some(@recovery_minutes.get(name) else 0)
}

pub data Line { name: Text, granted_minutes: Int, earned_minutes: Int? }
pub Line is Json { writes_null = true }

// Lists everyone who was granted or has earned anything but 0, by name.
pub fn Earnings.beside(self, granted: Map<Text, Int>) -> List<Line> {
  claim every line in result {
    line.granted_minutes == (granted.get(line.name) else 0)
      and line.earned_minutes == @of(line.name)
  }

  claim every name: Text {
    result.count(line => line.name == name)
      == if (granted.get(name) else 0) != 0 or @of(name) != 0 { 1 } else { 0 }
  }

  var lines = List<Line>()
  for name in Set.of(granted.keys() + @recovery_minutes.keys() + @without_routine) {
    line = Line { name, granted_minutes: granted.get(name) else 0, earned_minutes: @of(name) }
    if line.granted_minutes != 0 or line.earned_minutes != 0 { lines.push(line) }
  }

  lines.sort_by(line => line.name[..])
  lines
}

pub data Award { engineer: Text, minutes: Int }
pub Award is Row

// What a new closing grants.
pub fn Earnings.awards(self) -> List<Award> {
  proved require @without_routine.is_empty()

  // Everyone gets just what they earned, in one grant or none.
  claim every award in result { award.minutes != 0 and @of(award.engineer) == award.minutes }
  claim every name: Text {
    result.count(award => award.engineer == name) == if @of(name) != 0 { 1 } else { 0 }
  }

  var awards = List<Award>()
  for engineer, minutes in @recovery_minutes {
    if minutes != 0 { awards.push(Award { engineer, minutes }) }
  }

  awards
}

// Returns what has to be added to their grant to make it `agreed`, or none if they haven't earned
// just that.
pub fn Earnings.correction(self, name: Str, granted: Map<Text, Int>, agreed: Int) -> Int? {
  claim (result is not none) == (@of(name) == agreed)

  // Whatever a lead sends, the grant ends up as what was earned.
  claim if result is some(difference) {
    @of(name) is some(earned) and (granted.get(name) else 0) + difference == earned
  }

  if @of(name) != agreed { return none }
  agreed - (granted.get(name) else 0)
}
