// Merges one person's pages into interruptions, and blames each minute of those on one system.
import ./spans { Span, are_apart, covers }
import ./timeline { Gap, Timeline }

// A page, or the part of it that fell to this person.
pub data Call { system: Text, span: Span }

// A call's share is the minutes by which it began or lengthened an interruption. So where calls
// overlap, the one that came first is blamed, and a gap is blamed on the call that closed it.
pub type Interruptions {
  pub readonly timeline: Timeline,
  shares: List<Span>,
  systems: List<Text>,  // Whose each share is.
}
  // Every interrupted minute is in exactly one share, and no other minute is in any.
  claim are_apart(@shares) and @systems.size == @shares.size
  claim every minute: Int { covers(@shares, minute) == covers(@timeline.spans, minute) }

// Of calls that start in the same minute, the one that's listed first is blamed.
pub fn Interruptions.new(calls: [Call], gap: Gap) -> Interruptions {
  claim result.timeline.gap == gap

  // No paged minute is missed, and no other is counted unless a call follows within the gap.
  claim every call in calls {
    every minute in call.span.start..call.span.end { covers(result.timeline.spans, minute) }
  }

  claim every minute: Int {
    if covers(result.timeline.spans, minute) {
      any call in calls { call.span.start - gap <= minute < call.span.end }
    }
  }

  sorted = calls.sorted_by(call => call.span.start)
  var merged = Timeline(gap), shares = List<Span>(), systems = List<Text>()
  for call in sorted {
    share = merged.add(call.span) else continue
    shares.push(share)
    systems.push(call.system)
  }

  Interruptions { timeline: merged, shares, systems }
}

// How many of the window's minutes each system is blamed for, in the order that they paged.
pub fn Interruptions.blame_in(self, window: Span) -> Map<Text, Int> {
  (first, end) = spans.overlapping(@shares, window)
  var blame = Map<Text, Int>()
  for at in first..end {
    inside = @shares[at].overlap(window) else panic("the share was found to overlap the window")
    blame.get_or_insert(@systems[at], 0) += inside.minutes()
  }

  blame
}
