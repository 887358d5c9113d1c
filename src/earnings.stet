// What a team's report gives each engineer, set beside what they've been granted for its dates.
import json { Json }
import sql { Row }
import ./team_report { Report }

pub type Earnings { recovery_minutes: Map<Text, Int>, pub readonly without_routine: List<Text> }

pub fn Earnings.new(report: Report) -> Earnings {
  Earnings {
    recovery_minutes: Map.of(
      report.engineers,
      each => (copy each.name, each.total.recovery_minutes),
    ),
    without_routine: report.engineers_without_routine.map(each => copy each.name),
  }
}

// Returns none if their nights aren't known.
pub fn Earnings.of(self, name: Str) -> Int? {
  if @without_routine.has(name) { return none }
  some(@recovery_minutes.get(name) else 0)
}

pub data Line { name: Text, granted_minutes: Int, earned_minutes: Int? }
pub Line is Json { writes_null = true }

// Lists everyone who was granted or has earned anything but 0, by name.
pub fn Earnings.beside(self, granted: Map<Text, Int>) -> List<Line> {
  var lines = List<Line>()
  for name in Set.of(granted.keys() + @recovery_minutes.keys() + @without_routine) {
    line = Line { name, granted_minutes: granted.get(name) else 0, earned_minutes: @of(name) }
    if line.granted_minutes != 0 or line.earned_minutes != 0 { lines.push(line) }
  }

  lines.sort_by(line => line.name[..])
  lines
}

pub data Award { engineer: Text, minutes: Int }
pub Award is Row

// What a new closing grants.
pub fn Earnings.awards(self) -> List<Award> {
  var awards = List<Award>()
  for engineer, minutes in @recovery_minutes {
    if minutes != 0 { awards.push(Award { engineer, minutes }) }
  }

  awards
}

// Returns what has to be added to their grant to make it `agreed`, or none if they haven't earned
// just that.
pub fn Earnings.correction(self, name: Str, granted: Map<Text, Int>, agreed: Int) -> Int? {
  if @of(name) != agreed { return none }
  agreed - (granted.get(name) else 0)
}
