// Merges one person's pages into interruptions, and blames each minute of those on one system.
import ./spans { Minute, Span, are_apart, covers }
import ./timeline { Timeline }

pub type Gap = Int where 0 <= it <= spans.minutes_per_day

// A page, or the part of it that fell to this person.
pub data Call {
  system: Text,
  span: Span,
  held_since: Minute,  // They had held its rotation from then on. It needn't go back past the gap.
}

// Whether the call merges with an earlier one that ended at this minute. The minutes between are
// charged to this call, so all of them have to be the person's own on its rotation.
fn Call.reaches_back_to(self, end: Minute, gap: Gap) -> Bool {
  @span.start - gap <= end and @held_since <= end
}

// A call's share is the minutes by which it began or lengthened an interruption. So where calls
// overlap, the one that came first is blamed, and a lull is blamed on the first call that reaches
// back across it.
pub type Interruptions {
  pub readonly timeline: Timeline,
  shares: List<Span>,
  systems: List<Text>,  // Whose each share is.
}
  // Every interrupted minute is in exactly one share, and no other minute is in any.
  claim are_apart(@shares) and @systems.size == @shares.size
  claim every minute: Int { covers(@shares, minute) == covers(@timeline.spans, minute) }

// Of calls that start in the same minute, the one that's listed first is blamed.
pub fn Interruptions.new(calls: [Call], gap: Gap) -> Interruptions {
  // No paged minute is missed, and no other is counted unless a call follows within the gap.
  claim every call in calls {
    every minute in call.span.start..call.span.end { covers(result.timeline.spans, minute) }
  }

  claim every minute: Int {
    if covers(result.timeline.spans, minute) {
      any call in calls { call.span.start - gap <= minute < call.span.end }
    }
  }

  sorted = calls.sorted_by(call => call.span.start)
  var merged = Interruptions { timeline: Timeline(), shares: [], systems: [] }
  for at, call in sorted {
    if merged.timeline.spans.last() is some(last)
        and Span.between(last.end, call.span.start) is some(lull)
        and first_to_reach(sorted[at..], lull.start, gap) is some(closer) {
      merged.charge(sorted[at + closer].system, lull)
    }

    merged.charge(call.system, call.span)
  }

  merged
}

// Returns the position of the first of the calls that reaches back to this minute.
fn first_to_reach(sorted: [Call], end: Minute, gap: Gap) -> Size? {
  for at, call in sorted {
    if call.span.start - gap > end { break }
    if call.reaches_back_to(end, gap) { return at }
  }

  none
}

// Blames the system for those of the span's minutes that weren't interrupted yet.
fn Interruptions.charge(edit self, system: Str, span: Span) {
  share = @timeline.add(span) else return
  @shares.push(share)
  @systems.push(system)
}

// How many of the window's minutes each system is blamed for, in the order that they paged.
pub fn Interruptions.blame_in(self, window: Span) -> Map<Text, Int> {
  (first, end) = spans.overlapping(@shares, window)
  var blame = Map<Text, Int>()
  for at in first..end {
    inside = @shares[at].overlap(window) else panic("the share was found to overlap the window")
    blame.get_or_insert(@systems[at], 0) += inside.minutes()
  }

  blame
}
