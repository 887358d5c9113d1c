// A set of minutes, kept as separate spans. One person's interruptions are a Timeline, and so is
// their time on call, so a minute can't be in either twice.
import ./spans { Span, are_apart, covers }

// Spans that touch are joined.
pub type Timeline { pub readonly spans: List<Span> = [] }
  claim every j in 0..@spans.size {
    every i in 0..j { @spans[i].end < @spans[j].start }
  }

pub fn Timeline.new() -> Timeline { Timeline {} }

// Adds a span that starts no earlier than any before it. Returns the minutes that are new.
pub fn Timeline.add(edit self, span: Span) -> Span? {
  require @spans.is_empty() or @spans[@spans.size - 1].start <= span.start
  claim every minute: Int {
    if span.has(minute) { covers(@spans, minute) }
  }

  claim every minute: Int {
    is_new = result is some(added) and added.has(minute)
    covers(@spans, minute) == (covers(old @spans, minute) or is_new)
      and not (is_new and covers(old @spans, minute))
  }

  // Only the span's own minutes are added.
  claim if result is some(added) { span.start <= added.start and added.end == span.end }

  claim if result is some(added) {
    every earlier in old @spans { earlier.end <= added.start }
  }

  claim @spans.size > 0 and @spans[@spans.size - 1].start <= span.start

  if @spans.last() is some(last) and span.start <= last.end {
    added = try Span.between(last.end, span.end)
    @spans[@spans.size - 1] = Span { start: last.start, end: span.end }
    return added
  }

  @spans.push(span)
  span
}

// Has just the minutes of these spans, which may overlap and be in any order.
pub fn Timeline.union(all: [Span]) -> Timeline {
  claim every minute: Int { covers(result.spans, minute) == covers(all, minute) }

  sorted = all.sorted_by(span => span.start)
  var timeline = Timeline()
  for at, span in sorted {
    invariant every minute: Int {
      covers(timeline.spans, minute) == covers(sorted[..at], minute)
    }

    _ = timeline.add(span)
  }

  timeline
}

pub fn Timeline.starts_in(self, window: Span) -> Int {
  claim result == @spans.count(span => window.has(span.start))

  (first, end) = spans.overlapping(@spans, window)
  @spans[first..end].count(span => window.has(span.start))
}

pub spec fn Timeline.minutes_between(self, start: Int, end: Int) -> Int {
  range_list(start, end).count(minute => covers(@spans, minute))
}

pub fn Timeline.minutes_in(self, window: Span) -> Int {
  claim result == range_list(window.start, window.end).count(minute => covers(@spans, minute))

  (first, end) = spans.overlapping(@spans, window)
  var total = 0
  spec var done = window.start
  for at in first..end {
    invariant done == if at == first { window.start } else { min(@spans[at - 1].end, window.end) }
    invariant total == range_list(window.start, done).count(minute => covers(@spans, minute))

    (from, to) = (max(@spans[at].start, window.start), min(@spans[at].end, window.end))
    proof none_counted(@spans, window.start, done, from)
    proof all_counted(@spans, window.start, from, to)
    total += to - from
    spec done = to
  }

  proof none_counted(@spans, window.start, done, window.end)
  total
}

proof fn none_counted(all: [Span], start: Int, from: Int, to: Int) {
  require start <= from <= to, every minute in from..to { not covers(all, minute) }
  claim range_list(start, to).count(minute => covers(all, minute))
    == range_list(start, from).count(minute => covers(all, minute))
}

proof fn all_counted(all: [Span], start: Int, from: Int, to: Int) {
  require start <= from <= to, every minute in from..to { covers(all, minute) }
  claim range_list(start, to).count(minute => covers(all, minute))
    == range_list(start, from).count(minute => covers(all, minute)) + to - from
}

// The stretch is inside the window, and none of its minutes is in the timeline.
pub spec fn Timeline.has_room_for(self, stretch: Span, window: Span) -> Bool {
  window.start <= stretch.start
    and stretch.end <= window.end
    and every span in @spans { span.end <= stretch.start or stretch.end <= span.start }
}

// Returns the longest stretch of the window that has no minute in the timeline, or the first of
// those that tie. Returns none if there's no free minute.
pub fn Timeline.longest_free(self, window: Span) -> Span? {
  claim if result is some(found) { @has_room_for(found, window) }
  claim every other: Span {
    if @has_room_for(other, window) { result is some(found) and other.minutes() <= found.minutes() }
  }

  (first, end) = spans.overlapping(@spans, window)
  var longest: Span? = none, free_from = window.start
  for at in first..end {
    invariant free_from == if at == first { window.start } else { @spans[at - 1].end }
    invariant if longest is some(found) { @has_room_for(found, window) }
    invariant every other: Span {
      if @has_room_for(other, window) and other.start < free_from {
        longest is some(found) and other.minutes() <= found.minutes()
      }
    }

    span = @spans[at]
    longest = longer(longest, Span.between(free_from, span.start))
    free_from = span.end
  }

  longer(longest, Span.between(free_from, window.end))
}

fn longer(first: Span?, second: Span?) -> Span? {
  if (second?.minutes() else 0) > (first?.minutes() else 0) { second } else { first }
}
