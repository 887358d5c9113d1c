// Gives each page to whoever held its rotation, and gathers what fell to each engineer.
import ./interruptions { Call, Gap, Interruptions }
import ./roster { Roster }
import ./spans { Span }
import ./timeline { Timeline }

pub data Page { rotation: Text, id: Text, system: Text, span: Span }

// One engineer's share of all the rotations.
pub data Workload {
  on_call: Timeline,
  interruptions: Interruptions,
  pages: List<Call>,  // Those that fired while they held the shift, in order.
}

pub fn Workload.pages_in(self, window: Span) -> [Call] {
  first = @pages.partition_point(page => page.span.start < window.start)
  @pages[first..@pages.partition_point(page => page.span.start < window.end)]
}

pub fn Workload.idle(gap: Gap) -> Workload { Gathered {}.merge(gap) }

pub data Assigned {
  workloads: Map<Text, Workload>,
  uncovered: List<Page>,  // These fired while nobody held their rotation.
}

// What has fallen to an engineer so far, with its overlaps.
data Gathered { on_call: List<Span> = [], calls: List<Call> = [], pages: List<Call> = [] }

fn Gathered.merge(self, gap: Gap) -> Workload {
  Workload {
    on_call: Timeline.union(@on_call),
    interruptions: Interruptions(@calls, gap),
    pages: @pages,
  }
}

// `pages` are in the order that they fired, and `rosters` has each one's rotation. Time on call
// counts only inside `elapsed`, since shifts that are yet to come would make the rates look low.
pub fn assign(rosters: Map<Text, Roster>, pages: [Page], elapsed: Span?, gap: Gap) -> Assigned {
  var gathered = Map<Text, Gathered>(), uncovered = List<Page>()
  if elapsed is some(window) {
    for _, rotation in rosters {
      for turn in rotation.divide(window) {
        gathered.get_or_insert(turn.engineer, Gathered {}).on_call.push(turn.span)
      }
    }
  }

  for page in pages {
    rotation = rosters.get(page.rotation) else panic("every page's rotation has a roster")
    parts = rotation.divide(page.span)
    if parts.first()?.span.start != page.span.start { uncovered.push(page) }

    for part in parts {
      edit holder = gathered.get_or_insert(part.engineer, Gathered {})
      lead_up = Span { start: part.span.start - gap, end: part.span.start + 1 }
      held_since = rotation.held_since(part.engineer, lead_up)
      call = Call { system: page.system, span: part.span, held_since }
      if part.span.start == page.span.start { holder.pages.push(call) }
      holder.calls.push(call)
    }
  }

  var workloads = Map<Text, Workload>()
  for engineer, theirs in gathered { workloads[engineer] = theirs.merge(gap) }

  Assigned { workloads, uncovered }
}
