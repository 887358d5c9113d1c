// A slow and plain version of the report, which goes through every minute. It's written from
// README.md, and calls none of the server's code. Minute 0 is when day 0 begins in UTC.
import random

pub const day_count = 32
const minute_count = day_count * 1440

pub const names: List<Text> = ["ann", "bo", "cy", "di"]  // Di records no routine.
pub const rotations: List<Text> = ["backup", "primary"]
pub const systems: List<Text> = ["api", "db", "dns"]

// Engineers, rotations and systems are positions in the lists above.
pub data Turn { rotation: Int, engineer: Int, start: Int, end: Int }
pub data Page { rotation: Int, system: Int, start_second: Int, end_second: Int }
pub data Routine { engineer: Int, from: Int, offset: Int, bedtime: Int, wake_time: Int }

pub data World {
  threshold: Int,
  gap: Int,
  weekend_limit: Int,
  routines: List<Routine> = [],  // In order of date.
  shifts: List<Turn> = [],
  swaps: List<Turn> = [],
  pages: List<Page> = [],  // In the order that they fired, and then of rotation.
}

pub fn Page.start(self) -> Int { @start_second / 60 }

// It has the minute in which it fired, and each later one that began before it ended.
fn Page.end(self) -> Int {
  var end = @start() + 1
  while end * 60 < @end_second { end += 1 }
  end
}

// Times are multiples of ten minutes or one more, so ties and near misses are common.
fn some_minutes(edit rng: random.Rng, below: Int) -> Int {
  rng.below(below / 10) * 10 + rng.below(2)
}

fn some_second_of(edit rng: random.Rng, minute: Int) -> Int {
  minute * 60 + [0, 0, 1, 59][rng.below(4)]
}

// From this seed on, offsets differ by 75 minutes at most, so most changes are daylight saving.
const first_seed_at_home = 12

// Everything happens from day 2 to day 28, so that no night or weekend of it is cut off.
pub fn random_world(seed: Int) -> World {
  var rng = random.new(u64(seed))
  var world = World {
    threshold: 180 + rng.below(6) * 60,
    gap: [0, 10, 60, 1440][seed % 4],
    weekend_limit: 1 + rng.below(900),
  }

  for engineer in 0..names.size - 1 {
    var from = rng.below(8)
    while from < day_count {
      bedtime = rng.below(48) * 30
      wake_time = (bedtime + 240 + rng.below(if seed % 3 == 0 { 40 } else { 12 }) * 30) % 1440
      anywhere = rng.below(105) * 15 - 720
      world.routines.push(Routine {
        engineer,
        from,
        offset: if seed < first_seed_at_home { anywhere } else { anywhere.floor_mod(90) },
        bedtime,
        wake_time,
      })

      from += 1 + rng.below(12)
    }
  }

  for rotation in 0..rotations.size {
    var start = 2 * 1440
    while start < 24 * 1440 {
      end = start + 10 + some_minutes(edit rng, 3 * 1440)
      if rng.below(8) > 0 {
        world.shifts.push(Turn { rotation, engineer: rng.below(4), start, end })
      }

      start = end
    }
  }

  for _ in 0..14 {
    start = 2 * 1440 + some_minutes(edit rng, 22 * 1440)
    end = start + 10 + some_minutes(edit rng, 2 * 1440)
    world.swaps.push(Turn { rotation: rng.below(2), engineer: rng.below(4), start, end })
  }

  for _ in 0..40 {
    incident = 2 * 1440 + some_minutes(edit rng, 20 * 1440)
    for _ in 0..1 + rng.below(4) {
      start = incident + some_minutes(edit rng, 90)
      end = start + some_minutes(edit rng, if rng.below(30) == 0 { 5 * 1440 } else { 60 })
      start_second = some_second_of(edit rng, start)
      end_second = max(start_second, some_second_of(edit rng, end))
      world.pages.push(Page {
        rotation: rng.below(2),
        system: rng.below(3),
        start_second,
        end_second,
      })
    }

    // Someone covers for a few minutes, which may be fewer than the merge gap.
    if rng.below(2) == 0 {
      start = incident + some_minutes(edit rng, 90)
      end = start + 1 + some_minutes(edit rng, 20)
      world.swaps.push(Turn { rotation: rng.below(2), engineer: rng.below(4), start, end })
    }
  }

  world.pages.sort_by(page => (page.start_second, page.rotation))
  world
}

// For each rotation and minute, who held it.
fn World.holders(self) -> List<List<Int?>> {
  var holders = List.filled(rotations.size, List<Int?>.filled(minute_count, none))
  for turn in @shifts + @swaps {
    for minute in turn.start..turn.end { holders[turn.rotation][minute] = turn.engineer }
  }

  holders
}

data Blame { page: Int, system: Int, rotation: Int, reached_at: Int }

// For each minute, what the engineer was interrupted by.
fn World.blame(self, holders: [List<Int?>], engineer: Int) -> List<Blame?> {
  var blame = List<Blame?>.filled(minute_count, none), arrivals = List<Blame>()
  for position, page in @pages {
    var cause = Blame {
      page: position,
      system: page.system,
      rotation: page.rotation,
      reached_at: page.start(),
    }

    for minute in page.start()..page.end() {
      if holders[page.rotation][minute] != engineer {
        cause.reached_at = minute + 1
        continue
      }

      if minute == cause.reached_at { arrivals.push(cause) }
      if not (blame[minute] is some(other) and other.reached_at <= cause.reached_at) {
        blame[minute] = cause
      }
    }
  }

  var quiet_since: Int? = none
  for minute in 0..minute_count {
    if blame[minute] is none { continue }
    if quiet_since is some(since) and since < minute {
      closers = arrivals.filter(cause => {
        since < cause.reached_at <= since + @gap
          and holders[cause.rotation][since..cause.reached_at].all(holder => holder == engineer)
      })

      for between in since..minute { blame[between] = closers.min_by(cause => cause.reached_at) }
    }

    quiet_since = minute + 1
  }

  blame
}

pub fn World.has_routine(self, engineer: Int) -> Bool {
  @routines.any(routine => routine.engineer == engineer)
}

fn World.routine(self, engineer: Int, day: Int) -> Routine {
  theirs = @routines.filter(routine => routine.engineer == engineer)
  theirs.last_where(routine => routine.from <= day) else theirs[0]
}

// When their clock shows this time, in minutes after the day's midnight.
fn World.when(self, engineer: Int, day: Int, time: Int) -> Int {
  offset = @routine(engineer, day).offset
  change = offset - @routine(engineer, day - 1).offset
  is_yet_to_change = change.abs() <= 60 and time < 2 * 60
  day * 1440 + time - offset + if is_yet_to_change { change } else { 0 }
}

// Each is keyed as "ann.pages" or "db.pages", and left out if it's 0.
pub type Totals = Map<Text, Int>

fn count(edit totals: Totals, name: Str, field: Str, amount: Int = 1) {
  if amount > 0 { totals.get_or_insert("{name}.{field}", 0) += amount }
}

pub data Night {
  engineer: Int,
  day: Int,
  start: Int,
  end: Int,
  longest_rest: Int = 0,
  recovery: Int = 0,
  lost_by_system: Map<Text, Int> = Map(),  // In the order that they were first blamed.
}

pub data Outcome {
  pages: List<Totals>,        // What each of the world's pages cost each engineer.
  days: List<Totals>,         // Day 0 is a Saturday.
  nights: List<Night> = [],   // Those for any part of which their engineer was on call.
  uncovered: List<Int> = [],  // These are positions in the world's pages.
}

pub fn World.outcome(self) -> Outcome {
  var outcome = Outcome {
    pages: List.filled(@pages.size, Totals()),
    days: List.filled(day_count, Totals()),
  }

  holders = @holders()
  for engineer in 0..names.size {
    blame = @blame(holders, engineer)
    @count_days(edit outcome.days, holders, blame, engineer)
    @count_pages(edit outcome.pages, holders, blame, engineer)
    if @has_routine(engineer) { @count_nights(edit outcome, holders, blame, engineer) }
  }

  for position, page in @pages {
    if holders[page.rotation][page.start()] is none {
      outcome.uncovered.push(position)
      count(edit outcome.days[page.start() / 1440], systems[page.system], "pages")
    }
  }

  outcome
}

fn World.count_pages(
  self,
  edit pages: [Totals],
  holders: [List<Int?>],
  blame: [Blame?],
  engineer: Int,
) {
  for position, page in @pages {
    held = holders[page.rotation][page.start()..page.end()].count(holder => holder == engineer)
    count(edit pages[position], names[engineer], "held_minutes", held)
  }

  for minute in blame {
    cause = minute else continue
    count(edit pages[cause.page], names[engineer], "interrupted_minutes")
  }
}

fn World.count_days(
  self,
  edit days: [Totals],
  holders: [List<Int?>],
  blame: [Blame?],
  engineer: Int,
) {
  name = names[engineer]
  var minute = 1, weekend = 0
  for day in 0..day_count - 1 {
    first = minute
    end = if @has_routine(engineer) { @when(engineer, day + 1, 0) } else { (day + 1) * 1440 }
    var on_call = 0, interrupted = 0, interruptions = 0
    while minute < end {
      if holders.any(rotation => rotation[minute] == engineer) { on_call += 1 }
      if blame[minute] is not none {
        interrupted += 1
        if blame[minute - 1] is none { interruptions += 1 }
      }

      minute += 1
    }

    count(edit days[day], name, "on_call_minutes", on_call)
    for page in @pages {
      if first <= page.start() < end and holders[page.rotation][page.start()] == engineer {
        count(edit days[day], name, "pages")
        count(edit days[day], systems[page.system], "pages")
      }
    }

    if not @has_routine(engineer) { continue }
    count(edit days[day], name, "interruptions", interruptions)
    count(edit days[day], name, "interrupted_minutes", interrupted)
    if day % 7 == 0 { weekend = interrupted }
    if day % 7 == 1 {
      count(edit days[day - 1], name, "weekend_minutes", weekend + interrupted)
      if weekend + interrupted >= @weekend_limit {
        count(edit days[day - 1], name, "lost_weekends")
      }
    }
  }
}

fn World.count_nights(
  self,
  edit outcome: Outcome,
  holders: [List<Int?>],
  blame: [Blame?],
  engineer: Int,
) {
  var minute = 0
  for day in 0..day_count - 1 {
    routine = @routine(engineer, day)
    waking = @when(engineer, day, routine.wake_time)
    is_overnight = routine.bedtime > routine.wake_time
    bedtime = @when(engineer, day, routine.bedtime - if is_overnight { 1440 } else { 0 })

    var night = Night { engineer, day, start: max(minute, bedtime), end: waking }
    var length = 0, rest = 0, was_on_call = false
    while minute < waking {
      if minute >= bedtime {
        length += 1
        rest += 1
        if holders.any(rotation => rotation[minute] == engineer) { was_on_call = true }
        if blame[minute] is some(cause) {
          night.lost_by_system.increment(systems[cause.system])
          count(edit outcome.pages[cause.page], names[engineer], "sleep_lost_minutes")
          rest = 0
        }

        night.longest_rest = max(night.longest_rest, rest)
      }

      minute += 1
    }

    night.recovery = max(min(@threshold, length) - night.longest_rest, 0)
    is_broken = night.recovery > 0
    edit totals = outcome.days[day]
    count(edit totals, names[engineer], "recovery_minutes", night.recovery)
    count_night(edit totals, names[engineer], night.lost_by_system.values().sum(), is_broken)
    for system, minutes in night.lost_by_system {
      count_night(edit totals, system, minutes, is_broken)
    }

    if was_on_call { outcome.nights.push(night) }
  }
}

fn count_night(edit totals: Totals, name: Str, lost: Int, is_broken: Bool) {
  if lost == 0 { return }
  count(edit totals, name, "sleep_lost_minutes", lost)
  count(edit totals, name, "disturbed_nights")
  if is_broken { count(edit totals, name, "broken_nights") }
}

pub fn sum(days: [Totals]) -> Totals {
  var total = Totals()
  for totals in days {
    for key, amount in totals { total.get_or_insert(key, 0) += amount }
  }

  total
}
