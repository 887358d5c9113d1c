// Gives each page to whoever held its rotation, and gathers what fell to each engineer.
import ./charges { Page, Rosters, are_fair, is_paged }
import ./interruptions { Gap, Interruptions }
import ./spans { Minute, Span }
import ./timeline { Timeline }

// A page, as it's counted for whoever held the shift when it fired.
pub data Fired { system: Text, at: Minute }

// One engineer's share of all the rotations.
pub data Workload {
  on_call: Timeline,
  interruptions: Interruptions,
  pages: List<Fired>,  // In order.
}

pub fn Workload.pages_in(self, window: Span) -> [Fired] {
  first = @pages.partition_point(page => page.at < window.start)
  @pages[first..@pages.partition_point(page => page.at < window.end)]
}

pub fn Workload.idle(gap: Gap) -> Workload {
  Workload { on_call: Timeline(), interruptions: Interruptions([], gap), pages: [] }
}

pub data Assigned {
  workloads: Map<Text, Workload>,
  uncovered: List<Page>,  // These fired while nobody held their rotation.
}

// `pages` are in the order that they fired, and `rosters` has each one's rotation. Time on call
// counts only inside `elapsed`, since shifts that are yet to come would make the rates look low.
pub fn assign(rosters: Rosters, pages: [Page], elapsed: Span?, gap: Gap) -> Assigned {
  // Each engineer is charged for just the minutes that fell to them, and nobody is left out.
  claim every engineer, workload in result.workloads {
    are_fair(workload.interruptions, rosters, pages, gap, engineer)
  }

  claim every engineer: Text {
    every minute: Int {
      if is_paged(rosters, pages, engineer, minute) { result.workloads.has(engineer) }
    }
  }

  charged = charges.by_engineer(rosters, pages, gap)
  on_call = on_call_by_engineer(rosters, elapsed)
  (fired, uncovered) = fired_by_engineer(rosters, pages)

  var workloads = Map<Text, Workload>()
  for engineer in charged.keys() + on_call.keys() {
    if workloads.has(engineer) { continue }
    workloads[engineer] = Workload {
      on_call: Timeline.union(on_call.get(engineer) else []),
      interruptions: charged.get(engineer) else Interruptions([], gap),
      pages: fired.get(engineer) else [],
    }
  }

  Assigned { workloads, uncovered }
}

// Someone's spans overlap where they held several rotations.
fn on_call_by_engineer(rosters: Rosters, elapsed: Span?) -> Map<Text, List<Span>> {
  var on_call = Map<Text, List<Span>>()
  window = elapsed else return on_call
  for _, rotation in rosters {
    for turn in rotation.divide(window) { on_call.get_or_insert(turn.engineer, []).push(turn.span) }
  }

  on_call
}

// Also returns the pages that fired while nobody held their rotation.
fn fired_by_engineer(rosters: Rosters, pages: [Page]) -> (Map<Text, List<Fired>>, List<Page>) {
  var fired = Map<Text, List<Fired>>(), uncovered = List<Page>()
  for page in pages {
    rotation = rosters.get(page.rotation) else panic("every page's rotation has a roster")
    match rotation.holder_at(page.span.start) {
      some(engineer) =>
        fired.get_or_insert(engineer, []).push(Fired { system: page.system, at: page.span.start })
      none => uncovered.push(page)
    }
  }

  (fired, uncovered)
}
