// Works out which minutes each engineer is charged for, and for which page.
import ./interruptions { Call, Gap, Interruptions, Source, is_cause, joins }
import ./roster { Roster }
import ./spans { Span, covers }

// An uploaded page, with the whole minutes that it touches in place of its times.
pub data PageInMinutes { rotation: Text, id: Text, system: Text, span: Span }

// By the name of the rotation.
pub type Rosters = Map<Text, Roster>

// The engineer held the page's rotation at this minute, after swaps.
pub spec fn holds(rosters: Rosters, page: PageInMinutes, engineer: Str, minute: Int) -> Bool {
  rosters.get(page.rotation) is some(roster) and roster.is_held_by(engineer, minute)
}

// One of the pages was open at this minute, on a rotation that the engineer held.
pub spec fn is_paged(rosters: Rosters, pages: [PageInMinutes], engineer: Str, minute: Int) -> Bool {
  any page in pages {
    page.span.has(minute) and holds(rosters, page, engineer, minute)
  }
}

// The minute is between one for which the engineer was paged and this page, which fired within the
// gap of that. They held its rotation all the time between.
pub spec fn merges_across(
  rosters: Rosters,
  pages: [PageInMinutes],
  gap: Int,
  page: PageInMinutes,
  engineer: Str,
  minute: Int,
) -> Bool {
  minute < page.span.start and any paged in page.span.start - gap - 1..minute {
    is_paged(rosters, pages, engineer, paged)
      and every later in paged + 1..=page.span.start { holds(rosters, page, engineer, later) }
  }
}

// They held the page's rotation at this minute, and the page was open or merges across it.
pub spec fn falls_to(
  rosters: Rosters,
  pages: [PageInMinutes],
  gap: Int,
  page: PageInMinutes,
  engineer: Str,
  minute: Int,
) -> Bool {
  holds(rosters, page, engineer, minute)
    and (page.span.has(minute) or merges_across(rosters, pages, gap, page, engineer, minute))
}

// The source is one of the pages, and has that page's system.
spec fn is_among(source: Source, pages: [PageInMinutes]) -> Bool {
  source.page < pages.size and source.system == pages[source.page].system
}

// The interruptions have all the minutes that are the engineer's for some page, and no others. Each
// is blamed on such a page.
pub spec fn are_fair(
  charged: Interruptions,
  rosters: Rosters,
  pages: [PageInMinutes],
  gap: Int,
  engineer: Str,
) -> Bool {
  has_no_others = every minute: Int {
    if covers(charged.timeline.spans, minute) {
      any source: Source {
        charged.blames(source, minute)
          and is_among(source, pages)
          and falls_to(rosters, pages, gap, pages[source.page], engineer, minute)
      }
    }
  }

  has_no_others and every page in pages {
    every minute: Int {
      if falls_to(rosters, pages, gap, page, engineer, minute) {
        covers(charged.timeline.spans, minute)
      }
    }
  }
}

// Has everyone who was paged, by name. `rosters` has each page's rotation.
pub fn by_engineer(rosters: Rosters, pages: [PageInMinutes], gap: Gap) -> Map<Text, Interruptions> {
  claim every engineer, charged in result { are_fair(charged, rosters, pages, gap, engineer) }
  claim every engineer: Text {
    every minute: Int {
      if is_paged(rosters, pages, engineer, minute) { result.has(engineer) }
    }
  }

  var charged = Map<Text, Interruptions>()
  calls = gather(rosters, pages, gap)
  for engineer, theirs in calls {
    proof calls_come_from_pages(theirs, rosters, pages, gap, engineer)
    proof merging_pages_have_calls(theirs, rosters, pages, gap, engineer)
    merged = Interruptions(theirs, gap)
    prove are_fair(merged, rosters, pages, gap, engineer)
    charged[engineer] = merged
  }

  charged
}

// The call is a part of the page that the engineer held, and says truly since when.
spec fn is_part(
  call: Call,
  page: PageInMinutes,
  rosters: Rosters,
  engineer: Str,
  gap: Int,
) -> Bool {
  page.span.start <= call.span.start
    and call.span.end <= page.span.end
    and call.held_since <= call.span.start
    and (call.held_since == call.span.start - gap
      or not holds(rosters, page, engineer, call.held_since - 1))
    and every minute in call.held_since..call.span.end { holds(rosters, page, engineer, minute) }
}

// By the name of the engineer.
type Calls = Map<Text, List<Call>>

spec fn calls_of(calls: Calls, engineer: Str) -> [Call] { calls.get(engineer) else [] }

// Each of the calls is the engineer's part of the page that it names.
spec fn are_parts(
  calls: [Call],
  pages: [PageInMinutes],
  rosters: Rosters,
  engineer: Str,
  gap: Int,
) -> Bool {
  every call in calls {
    is_among(call.source, pages) and is_part(call, pages[call.source.page], rosters, engineer, gap)
  }
}

// The calls have each minute of the page that the engineer held.
spec fn has_parts(
  calls: [Call],
  page: PageInMinutes,
  rosters: Rosters,
  engineer: Str,
  gap: Int,
) -> Bool {
  every minute in page.span.start..page.span.end {
    if holds(rosters, page, engineer, minute) {
      any call in calls {
        call.span.has(minute) and is_part(call, page, rosters, engineer, gap)
      }
    }
  }
}

fn gather(rosters: Rosters, pages: [PageInMinutes], gap: Gap) -> Calls {
  claim every engineer: Text {
    are_parts(calls_of(result, engineer), pages, rosters, engineer, gap)
  }

  claim every engineer: Text {
    every page in pages {
      has_parts(calls_of(result, engineer), page, rosters, engineer, gap)
    }
  }

  var calls = Calls()
  for at, page in pages {
    // No call is made up, and no page so far has lost a part.
    invariant every engineer: Text {
      are_parts(calls_of(calls, engineer), pages, rosters, engineer, gap)
    }

    invariant every engineer: Text {
      every done in pages[..at] {
        has_parts(calls_of(calls, engineer), done, rosters, engineer, gap)
      }
    }

    add_calls(edit calls, page, at, rosters, gap)
  }

  calls
}

fn add_calls(edit calls: Calls, page: PageInMinutes, position: Size, rosters: Rosters, gap: Gap) {
  spec source = Source { page: position, system: page.system }
  claim every engineer: Text {
    every call in calls_of(calls, engineer) {
      calls_of(old calls, engineer).has(call)
        or (call.source == source and is_part(call, page, rosters, engineer, gap))
    }
  }

  claim every engineer: Text {
    every call in calls_of(old calls, engineer) { calls_of(calls, engineer).has(call) }
  }

  claim every engineer: Text {
    has_parts(calls_of(calls, engineer), page, rosters, engineer, gap)
  }

  rotation = rosters.get(page.rotation) else panic("every page's rotation has a roster")
  parts = rotation.divide(page.span)
  for at, part in parts {
    invariant every engineer: Text {
      every call in calls_of(calls, engineer) {
        calls_of(old calls, engineer).has(call)
          or (call.source == source and is_part(call, page, rosters, engineer, gap))
      }
    }

    invariant every engineer: Text {
      every call in calls_of(old calls, engineer) { calls_of(calls, engineer).has(call) }
    }

    invariant every done in parts[..at] {
      any call in calls_of(calls, done.engineer) {
        call.span == done.span and is_part(call, page, rosters, done.engineer, gap)
      }
    }

    // This ends with the part's first minute, so that it has one even if the gap is 0.
    lead_up = Span { start: part.span.start - gap, end: part.span.start + 1 }
    held_since = rotation.held_since(part.engineer, lead_up)
    call = Call {
      source: Source { page: position, system: page.system },
      span: part.span,
      held_since,
    }

    prove is_part(call, page, rosters, part.engineer, gap)
    calls.get_or_insert(part.engineer, []).push(call)
  }
}

proof fn calls_come_from_pages(
  calls: [Call],
  rosters: Rosters,
  pages: [PageInMinutes],
  gap: Gap,
  engineer: Str,
) {
  require are_parts(calls, pages, rosters, engineer, gap)
  claim every call in calls {
    every minute: Int {
      if is_cause(call, calls, gap, minute) {
        falls_to(rosters, pages, gap, pages[call.source.page], engineer, minute)
      }
    }
  }
}

proof fn merging_pages_have_calls(
  calls: [Call],
  rosters: Rosters,
  pages: [PageInMinutes],
  gap: Gap,
  engineer: Str,
) {
  require every page in pages { has_parts(calls, page, rosters, engineer, gap) }
  claim every page in pages {
    every minute: Int {
      if falls_to(rosters, pages, gap, page, engineer, minute) {
        any call in calls {
          call.span.has(minute) or any earlier in calls { joins(earlier, call, gap, minute) }
        }
      }
    }
  }
}
