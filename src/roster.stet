// Who held a rotation at each minute, after swaps.
import ./spans { Minute, Span, are_apart }

// A shift, a swap, or a part of one.
pub data Turn { engineer: Text, span: Span }

// The position of the last of the turns that has this minute.
spec fn last_turn_at(turns: [Turn], minute: Int) -> Int? {
  claim if result is some(at) { 0 <= at < turns.size and turns[at].span.has(minute) }
  claim every later in 0..turns.size {
    if turns[later].span.has(minute) { result is some(at) and later <= at }
  }

  last = turns.last() else return none
  if last.span.has(minute) { turns.size - 1 } else { last_turn_at(turns[..turns.size - 1], minute) }
}

// Nobody's turn begins or ends inside a slot, so it has one holder at most.
pub type Roster {
  pub readonly turns: List<Turn>,  // The shifts, and then the swaps, each overriding those before.
  slots: List<Span>,
  holders: List<Size?>,  // For each slot, the position of the turn that it goes to.
}
  claim are_apart(@slots) and @holders.size == @slots.size
  claim every turn in @turns {
    every minute in turn.span.start..turn.span.end { spans.covers(@slots, minute) }
  }
  claim every at, slot in @slots {
    every minute in slot.start..slot.end { @holders[at] == last_turn_at(@turns, minute) }
  }

pub fn Roster.new(shifts: [Turn], swaps: [Turn]) -> Roster {
  claim result.turns == shifts + swaps

  var turns = copy shifts
  turns.extend(swaps)
  slots = slots_of(turns)
  var holders = List<Size?>.filled(slots.size, none)
  for position, turn in turns {
    // Each turn paints over its slots, so every slot shows the last turn so far that has it.
    invariant every at, slot in slots {
      every minute in slot.start..slot.end {
        holders[at] == last_turn_at(turns[..position], minute)
      }
    }

    (first, end) = spans.overlapping(slots, turn.span)
    for at in first..end { holders[at] = position }
  }

  Roster { turns, slots, holders }
}

// Cuts time wherever a turn begins or ends.
fn slots_of(turns: [Turn]) -> List<Span> {
  claim are_apart(result)
  claim every turn in turns {
    every minute in turn.span.start..turn.span.end { spans.covers(result, minute) }
  }

  claim every turn in turns {
    every slot in result {
      not cuts(turn.span.start, slot) and not cuts(turn.span.end, slot)
    }
  }

  var edges: List<Minute> = turns.map(turn => turn.span.start)
  edges.append(turns.map(turn => turn.span.end))
  edges.sort()
  spans_between(edges)
}

spec fn cuts(edge: Int, slot: Span) -> Bool { slot.start < edge < slot.end }

fn spans_between(edges: [Minute]) -> List<Span> {
  proved require edges.is_sorted()
  claim are_apart(result)
  claim if edges.size > 0 {
    every minute in edges[0]..edges[edges.size - 1] { spans.covers(result, minute) }
  }

  claim every edge in edges {
    every slot in result { not cuts(edge, slot) }
  }

  var slots = List<Span>()
  if edges.is_empty() { return slots }
  for at in 1..edges.size {
    if Span.between(edges[at - 1], edges[at]) is some(slot) { slots.push(slot) }
  }

  slots
}

pub spec fn Roster.is_held_by(self, engineer: Str, minute: Int) -> Bool {
  last_turn_at(@turns, minute) is some(at) and @turns[at].engineer == engineer
}

pub spec fn Roster.is_held(self, minute: Int) -> Bool { last_turn_at(@turns, minute) is not none }

// Returns none if nobody held it.
pub fn Roster.holder_at(self, minute: Minute) -> Str? {
  claim (result is not none) == @is_held(minute)
  claim every engineer: Text {
    @is_held_by(engineer, minute) == (result is some(holder) and holder == engineer)
  }

  at = @slots.partition_point(slot => slot.end <= minute)
  if not (try @slots.get(at)).has(minute) { return none }
  @turns[try @holders[at]].engineer
}

// Divides a span among those who held it, in order. Minutes that nobody held are left out.
pub fn Roster.divide(self, span: Span) -> List<Turn> {
  // Nobody is given a minute that they didn't hold.
  claim every part in result {
    every minute in part.span.start..part.span.end {
      span.has(minute) and @is_held_by(part.engineer, minute)
    }
  }

  // No minute that someone held is dropped, or given out twice.
  claim every minute in span.start..span.end {
    if last_turn_at(@turns, minute) is not none {
      any part in result { part.span.has(minute) }
    }
  }

  claim every j in 0..result.size {
    every i in 0..j { result[i].span.end <= result[j].span.start }
  }

  (first, end) = spans.overlapping(@slots, span)
  var parts = List<Turn>()
  for at in first..end {
    invariant every part in parts {
      every minute in part.span.start..part.span.end {
        span.has(minute) and @is_held_by(part.engineer, minute)
      }
    }

    invariant every done in first..at {
      every minute in @slots[done].start..@slots[done].end {
        if span.has(minute) and @holders[done] is not none {
          any part in parts { part.span.has(minute) }
        }
      }
    }

    invariant every part in parts { at > first and part.span.end <= @slots[at - 1].end }

    holder = @holders[at] else continue
    shared = @slots[at].overlap(span) else panic("the slot was found to overlap the span")
    push_or_join(edit parts, Turn { engineer: @turns[holder].engineer, span: shared })
  }

  parts
}

// Returns the minute from which the engineer held all the rest of the window. That's the window's
// end if they didn't hold its last minute.
pub fn Roster.held_since(self, engineer: Str, window: Span) -> Minute {
  claim window.start <= result <= window.end
  claim every minute in result..window.end { @is_held_by(engineer, minute) }
  claim result == window.start or not @is_held_by(engineer, result - 1)

  (first, end) = spans.overlapping(@slots, window)
  var since = window.end
  for at in reverse first..end {
    invariant since == if at == end { window.end } else { max(@slots[at].start, window.start) }

    // The hold grows backward, a slot at a time.
    invariant every minute in since..window.end { @is_held_by(engineer, minute) }

    prove @slots[at].has(since - 1) or not spans.covers(@slots, since - 1)
    if @slots[at].end < since { return since }
    holder = @holders[at] else return since
    if @turns[holder].engineer != engineer { return since }
    since = max(@slots[at].start, window.start)
  }

  prove since == window.start or not spans.covers(@slots, since - 1)
  since
}

// A page that stays with one person has to stay in one part, since blame goes by when a part began.
fn push_or_join(edit parts: List<Turn>, take next: Turn) {
  if parts.last() is some(last)
      and last.engineer == next.engineer
      and last.span.end == next.span.start {
    parts[parts.size - 1].span = Span { start: last.span.start, end: next.span.end }
  } else {
    parts.push(next)
  }
}
