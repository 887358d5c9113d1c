// Merges one person's pages into interruptions, and blames each minute of those on one page.
import ./spans { Minute, Span, are_apart, covers }
import ./timeline { Timeline }

pub type Gap = Int where 0 <= it <= spans.minutes_per_day

// What a minute is blamed on. A page is known by its position among those that were read.
pub data Source { page: Size, system: Text }

// A page, or the part of it that fell to this person.
pub data Call {
  source: Source,
  span: Span,
  held_since: Minute,  // They had held its rotation from then on. It needn't go back past the gap.
}

// The two calls merge, and this minute is between them. It's charged to the later one, so all the
// minutes between have to be the person's own on that one's rotation.
pub spec fn joins(earlier: Call, later: Call, gap: Int, minute: Int) -> Bool {
  earlier.span.end <= minute < later.span.start
    and later.span.start - earlier.span.end <= gap
    and later.held_since <= earlier.span.end
}

// The call was open at this minute, or merges across it with an earlier one. No call that was open
// then came sooner.
pub spec fn is_cause(call: Call, calls: [Call], gap: Int, minute: Int) -> Bool {
  is_first = every other in calls {
    if other.span.has(minute) { call.span.start <= other.span.start }
  }

  is_first and (call.span.has(minute) or any earlier in calls { joins(earlier, call, gap, minute) })
}

// A call's share is the minutes by which it began or lengthened an interruption. So where calls
// overlap, the one that came first is blamed, and a lull is blamed on the first call that reaches
// back across it.
pub type Interruptions {
  pub readonly timeline: Timeline,
  shares: List<Span>,
  sources: List<Source>,  // Whose each share is.
}
  // Every interrupted minute is in exactly one share, and no other minute is in any.
  claim are_apart(@shares) and @sources.size == @shares.size
  claim every minute: Int { covers(@shares, minute) == covers(@timeline.spans, minute) }

pub spec fn Interruptions.blames(self, source: Source, minute: Int) -> Bool {
  any at in 0..@shares.size { @shares[at].has(minute) and @sources[at] == source }
}

spec fn Interruptions.blames_system(self, system: Str, minute: Int) -> Bool {
  any at in 0..@shares.size { @shares[at].has(minute) and @sources[at].system == system }
}

pub spec fn Interruptions.blames_page(self, page: Int, minute: Int) -> Bool {
  any at in 0..@shares.size { @shares[at].has(minute) and @sources[at].page == page }
}

// Of calls that start in the same minute, the one that's listed first is blamed.
pub fn Interruptions.new(calls: [Call], gap: Gap) -> Interruptions {
  // No paged minute is missed, and nor is one between two calls that merge.
  claim every call in calls {
    every minute in call.span.start..call.span.end { covers(result.timeline.spans, minute) }
  }

  claim every earlier in calls {
    every later in calls {
      every minute: Int {
        if joins(earlier, later, gap, minute) { covers(result.timeline.spans, minute) }
      }
    }
  }

  // No other minute is counted, and each is blamed on the page of the call that caused it.
  claim every minute: Int {
    if covers(result.timeline.spans, minute) {
      any call in calls {
        result.blames(call.source, minute) and is_cause(call, calls, gap, minute)
      }
    }
  }

  sorted = calls.sorted_by(call => call.span.start)
  var merged = Interruptions { timeline: Timeline(), shares: [], sources: [] }
  for at, call in sorted {
    invariant merged.timeline.spans.is_empty() == (at == 0)
    invariant if at > 0 {
      merged.timeline.spans[merged.timeline.spans.size - 1].start <= sorted[at - 1].span.start
    }

    invariant if at > 0 {
      any i in 0..at { sorted[i].span.end == merged.end() }
    }

    invariant every i in 0..at { sorted[i].span.end <= merged.end() }
    invariant every i in 0..at {
      every minute in sorted[i].span.start..sorted[i].span.end {
        covers(merged.timeline.spans, minute)
      }
    }

    invariant every earlier in sorted {
      every later in sorted {
        every minute: Int {
          if at > 0 and minute < merged.end() and joins(earlier, later, gap, minute) {
            covers(merged.timeline.spans, minute)
          }
        }
      }
    }

    invariant every minute: Int {
      if covers(merged.timeline.spans, minute) {
        any cause in sorted {
          merged.blames(cause.source, minute) and is_cause(cause, sorted, gap, minute)
        }
      }
    }

    if merged.timeline.spans.last() is some(last)
        and Span.between(last.end, call.span.start) is some(lull)
        and first_to_reach(sorted, at, lull.start, gap) is some(closer) {
      merged.charge(sorted[closer].source, lull)
    }

    merged.charge(call.source, call.span)
  }

  merged
}

pub proof fn a_lone_page_costs_just_its_own_minutes(call: Call, gap: Gap, minute: Int) {
  claim covers(Interruptions([call], gap).timeline.spans, minute) == call.span.has(minute)
}

spec fn are_in_order(calls: [Call]) -> Bool {
  every j in 0..calls.size {
    every i in 0..j { calls[i].span.start <= calls[j].span.start }
  }
}

// When the latest interruption ended.
spec fn Interruptions.end(self) -> Int { @timeline.spans[@timeline.spans.size - 1].end }

// Returns the position of the first call, from `first` on, that merges with one that ended at
// `end`.
fn first_to_reach(calls: [Call], first: Size, end: Minute, gap: Gap) -> Size? {
  proved require are_in_order(calls)
  claim if result is some(at) {
    first <= at < calls.size and calls[at].span.start - gap <= end and calls[at].held_since <= end
  }

  claim every other in first..calls.size {
    if calls[other].span.start - gap <= end and calls[other].held_since <= end {
      result is some(at) and at <= other
    }
  }

  for at in first..calls.size {
    if calls[at].span.start - gap > end { break }
    if calls[at].held_since <= end { return at }
  }

  none
}

// Blames the source for those of the span's minutes that weren't interrupted yet.
fn Interruptions.charge(edit self, source: Source, span: Span) {
  proved require @timeline.spans.is_empty()
    or @timeline.spans[@timeline.spans.size - 1].start <= span.start
  claim @timeline.spans.size > 0 and @timeline.spans[@timeline.spans.size - 1].start <= span.start
  claim @end()
    == if (old @timeline).spans.is_empty() { span.end } else { max((old self).end(), span.end) }
  claim every minute: Int {
    covers(@timeline.spans, minute) == (covers((old @timeline).spans, minute) or span.has(minute))
  }

  claim every minute in span.start..span.end {
    covers((old @timeline).spans, minute) or @blames(source, minute)
  }

  claim every other: Source {
    every minute: Int {
      if (old self).blames(other, minute) { @blames(other, minute) }
    }
  }

  // Each share ends inside the timeline, so the new one comes after them all.
  prove every earlier in @shares { covers(@timeline.spans, earlier.end - 1) }
  share = @timeline.add(span) else return
  @shares.push(share)
  @sources.push(source)
}

// The minutes that are blamed on the page at this position.
pub fn Interruptions.blamed_on(self, page: Size) -> Timeline {
  claim every minute: Int { covers(result.spans, minute) == @blames_page(page, minute) }

  var own = List<Span>()
  for at, source in @sources {
    if source.page == page { own.push(@shares[at]) }
  }

  Timeline.union(own)
}

// How many of the window's minutes each system is blamed for, in the order that they paged.
pub fn Interruptions.blame_in(self, window: Span) -> Map<Text, Int> {
  claim every system: Text {
    (result.get(system) else 0) == @blamed_minutes(system, window.start, window.end)
  }

  claim every _, minutes in result { minutes > 0 }

  // Together, the systems are blamed for each interrupted minute once.
  claim result.values().sum() == @timeline.minutes_between(window.start, window.end)

  (first, end) = spans.overlapping(@shares, window)
  var blame = Map<Text, Int>()
  spec var done = window.start
  for at in first..end {
    invariant done == if at == first { window.start } else { min(@shares[at - 1].end, window.end) }
    invariant every system: Text {
      (blame.get(system) else 0) == @blamed_minutes(system, window.start, done)
    }

    invariant every _, minutes in blame { minutes > 0 }
    invariant blame.values().sum() == @timeline.minutes_between(window.start, done)

    inside = @shares[at].overlap(window) else panic("the share was found to overlap the window")
    proof quiet_minutes_add_nothing(self, window.start, done, inside.start)
    proof a_share_adds_to_its_system(self, at, window.start, inside.start, inside.end)
    blame.get_or_insert(@sources[at].system, 0) += inside.minutes()
    spec done = inside.end
  }

  proof quiet_minutes_add_nothing(self, window.start, done, window.end)
  blame
}

pub spec fn Interruptions.blamed_minutes(self, system: Str, start: Int, end: Int) -> Int {
  range_list(start, end).count(minute => @blames_system(system, minute))
}

proof fn quiet_minutes_add_nothing(all: Interruptions, start: Int, from: Int, to: Int) {
  require start <= from <= to, every minute in from..to { not covers(all.shares, minute) }
  claim all.timeline.minutes_between(start, to) == all.timeline.minutes_between(start, from)
  claim every system: Text {
    all.blamed_minutes(system, start, to) == all.blamed_minutes(system, start, from)
  }

  decreases to - from

  if from < to { quiet_minutes_add_nothing(all, start, from, to - 1) }
}

proof fn a_share_adds_to_its_system(all: Interruptions, at: Int, start: Int, from: Int, to: Int) {
  require 0 <= at < all.shares.size, start <= from <= to
  require all.shares[at].start <= from, to <= all.shares[at].end
  claim all.timeline.minutes_between(start, to)
    == all.timeline.minutes_between(start, from) + to - from
  claim every system: Text {
    all.blamed_minutes(system, start, to)
      == all.blamed_minutes(system, start, from)
        + if system == all.sources[at].system { to - from } else { 0 }
  }

  decreases to - from

  if from < to { a_share_adds_to_its_system(all, at, start, from, to - 1) }
}

pub spec fn Interruptions.page_minutes(self, page: Int, start: Int, end: Int) -> Int {
  range_list(start, end).count(minute => @blames_page(page, minute))
}

// A minute is blamed on one page at most, and only if it was interrupted.
pub proof fn blame_is_undivided(all: Interruptions) {
  claim every page: Int {
    every minute: Int {
      if all.blames_page(page, minute) { covers(all.timeline.spans, minute) }
    }
  }

  claim every source: Source {
    every minute: Int {
      if all.blames(source, minute) {
        every page: Int { all.blames_page(page, minute) == (page == source.page) }
      }
    }
  }
}

// Together, the pages are blamed for each interrupted minute once.
pub proof fn pages_add_up(all: Interruptions, page_count: Int, start: Int, end: Int) {
  require start <= end, page_count >= 0
  require every page: Int {
    every minute: Int {
      if all.blames_page(page, minute) { 0 <= page < page_count }
    }
  }

  claim range_list(0, page_count).sum(page => all.page_minutes(page, start, end))
    == all.timeline.minutes_between(start, end)
  decreases end - start

  spec pages = range_list(0, page_count)
  if start == end {
    sum_bounds(pages, page => all.page_minutes(page, start, end), 0, 0)
    return
  }

  pages_add_up(all, page_count, start, end - 1)
  match all.shares.find_where(share => share.has(end - 1)) {
    some(at) => {
      prove all.blames_page(all.sources[at].page, end - 1)
      sum_differs_at(
        pages,
        all.sources[at].page,
        page => all.page_minutes(page, start, end),
        page => all.page_minutes(page, start, end - 1),
      )
    }
    none => sum_same(
      pages,
      page => all.page_minutes(page, start, end),
      page => all.page_minutes(page, start, end - 1),
    )
  }
}
