// Gives each page to whoever held its rotation, and gathers what fell to each engineer.
import ./charges { PageInMinutes, Rosters, are_fair, holds, is_paged }
import ./interruptions { Gap, Interruptions }
import ./roster { Roster }
import ./spans { Minute, Span, covers }
import ./timeline { Timeline }

// A page, as it's counted for whoever held the shift when it fired.
pub data Fired { system: Text, at: Minute }

// One engineer's share of all the rotations.
pub type Workload {
  pub readonly on_call: Timeline,
  pub readonly interruptions: Interruptions,
  pub readonly pages: List<Fired>,
}
  claim are_in_order(@pages)

spec fn are_in_order(fired: [Fired]) -> Bool {
  every j in 0..fired.size {
    every i in 0..j { fired[i].at <= fired[j].at }
  }
}

pub fn Workload.pages_in(self, window: Span) -> [Fired] {
  claim result.size == @pages.count(page => window.has(page.at))
  claim every page in result { window.has(page.at) }

  first = @pages.partition_point(page => page.at < window.start)
  @pages[first..@pages.partition_point(page => page.at < window.end)]
}

pub fn Workload.idle(gap: Gap) -> Workload {
  claim every minute: Int { not covers(result.interruptions.timeline.spans, minute) }
  claim result.on_call.spans.is_empty() and result.pages.is_empty()

  Workload { on_call: Timeline(), interruptions: Interruptions([], gap), pages: [] }
}

pub data Assigned {
  workloads: Map<Text, Workload>,
  uncovered: List<PageInMinutes>,  // These fired while nobody held their rotation.
}

// The engineer held some rotation at this minute, which has passed.
spec fn was_on_call(rosters: Rosters, elapsed: Span?, engineer: Str, minute: Int) -> Bool {
  elapsed is some(window)
    and window.has(minute)
    and any _, roster in rosters { roster.is_held_by(engineer, minute) }
}

spec fn fired_for(rosters: Rosters, pages: [PageInMinutes], engineer: Str) -> [Fired] {
  pages
    .filter(page => holds(rosters, page, engineer, page.span.start))
    .map(page => Fired { system: page.system, at: page.span.start })
}

spec fn is_uncovered(rosters: Rosters, page: PageInMinutes) -> Bool {
  rosters.get(page.rotation) is some(roster) and not roster.is_held(page.span.start)
}

// `rosters` has each page's rotation. Time on call counts only inside `elapsed`, since shifts that
// are yet to come would make the rates look low.
pub fn assign(rosters: Rosters, pages: [PageInMinutes], elapsed: Span?, gap: Gap) -> Assigned {
  require every at in 1..pages.size { pages[at - 1].span.start <= pages[at].span.start }

  // Each engineer is charged for just the minutes that fell to them, and nobody is left out.
  claim every engineer, workload in result.workloads {
    are_fair(workload.interruptions, rosters, pages, gap, engineer)
  }

  // A page's cost is worked out from these same interruptions.
  spec all_charged = charges.by_engineer(rosters, pages, gap)
  claim every engineer, workload in result.workloads {
    workload.interruptions == (all_charged.get(engineer) else Interruptions([], gap))
  }

  claim every engineer: Text {
    every minute: Int {
      if is_paged(rosters, pages, engineer, minute)
          or was_on_call(rosters, elapsed, engineer, minute) {
        result.workloads.has(engineer)
      }
    }
  }

  claim every engineer, workload in result.workloads {
    every minute: Int {
      covers(workload.on_call.spans, minute) == was_on_call(rosters, elapsed, engineer, minute)
    }
  }

  // A page is counted once: for whoever held the shift when it fired, or else as uncovered.
  claim every engineer, workload in result.workloads {
    workload.pages == fired_for(rosters, pages, engineer)
  }

  claim result.uncovered == pages.filter(page => is_uncovered(rosters, page))

  var charged = charges.by_engineer(rosters, pages, gap)
  on_call = on_call_by_engineer(rosters, elapsed)
  (fired, uncovered) = fired_by_engineer(rosters, pages)

  var workloads = Map<Text, Workload>()
  for engineer in charged.keys() + on_call.keys() {
    invariant every name: Text {
      if not workloads.has(name) { charged.get(name) == all_charged.get(name) }
    }

    invariant every name, workload in workloads {
      workload.interruptions == (all_charged.get(name) else Interruptions([], gap))
    }

    if workloads.has(engineer) { continue }

    // The interruptions are moved, since a copy would lower how many pages a report has room for.
    workloads[engineer] = Workload {
      on_call: Timeline.union(on_call.get(engineer) else []),
      interruptions: charged.swap_remove(engineer) else Interruptions([], gap),
      pages: fired.get(engineer) else [],
    }
  }

  Assigned { workloads, uncovered }
}

// Someone's spans overlap where they held several rotations.
fn on_call_by_engineer(rosters: Rosters, elapsed: Span?) -> Map<Text, List<Span>> {
  claim every engineer: Text {
    every minute: Int {
      covers(result.get(engineer) else [], minute)
        == was_on_call(rosters, elapsed, engineer, minute)
    }
  }

  var on_call = Map<Text, List<Span>>()
  window = elapsed else return on_call
  for _, rotation in rosters {
    invariant every engineer: Text {
      every minute: Int {
        covers(on_call.get(engineer) else [], minute)
          == (window.has(minute) and any name, roster in rosters {
            not _rest.has(name) and roster.is_held_by(engineer, minute)
          })
      }
    }

    add_turns(edit on_call, rotation, window)
  }

  on_call
}

fn add_turns(edit on_call: Map<Text, List<Span>>, rotation: Roster, window: Span) {
  claim every engineer: Text {
    every minute: Int {
      covers(on_call.get(engineer) else [], minute)
        == (covers((old on_call).get(engineer) else [], minute)
          or (window.has(minute) and rotation.is_held_by(engineer, minute)))
    }
  }

  turns = rotation.divide(window)
  for at, turn in turns {
    invariant every engineer: Text {
      every minute: Int {
        covers(on_call.get(engineer) else [], minute)
          == (covers((old on_call).get(engineer) else [], minute)
            or any done in turns[..at] { done.engineer == engineer and done.span.has(minute) })
      }
    }

    on_call.get_or_insert(turn.engineer, []).push(turn.span)
  }
}

// Also returns the pages that fired while nobody held their rotation.
fn fired_by_engineer(
  rosters: Rosters,
  pages: [PageInMinutes],
) -> (Map<Text, List<Fired>>, List<PageInMinutes>) {
  proved require every at in 1..pages.size { pages[at - 1].span.start <= pages[at].span.start }
  claim every _, theirs in result.0 { are_in_order(theirs) }
  claim every engineer: Text {
    (result.0.get(engineer) else []) == fired_for(rosters, pages, engineer)
  }

  claim result.1 == pages.filter(page => is_uncovered(rosters, page))

  var fired = Map<Text, List<Fired>>(), uncovered = List<PageInMinutes>()
  for at, page in pages {
    invariant every engineer: Text {
      (fired.get(engineer) else []) == fired_for(rosters, pages[..at], engineer)
    }

    invariant every _, theirs in fired { are_in_order(theirs) }
    invariant every _, theirs in fired {
      at > 0 and every each in theirs { each.at <= pages[at - 1].span.start }
    }

    invariant uncovered == pages[..at].filter(each => is_uncovered(rosters, each))

    rotation = rosters.get(page.rotation) else panic("every page's rotation has a roster")
    match rotation.holder_at(page.span.start) {
      some(holder) =>
        fired.get_or_insert(holder, []).push(Fired { system: page.system, at: page.span.start })
      none => uncovered.push(page)
    }
  }

  (fired, uncovered)
}
