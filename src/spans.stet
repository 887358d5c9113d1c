// Stretches of time, in whole minutes.

// Minutes since the start of 1970 in UTC. Minute m lasts from m up to m + 1.
pub type Minute = Int where -(1 << 40) <= it <= 1 << 40

pub const minutes_per_day = 24 * 60

// The minutes from `start` up to `end`, which isn't one of them.
pub data Span { start: Minute, end: Minute } where start < end

// Returns none if there are no minutes from `start` up to `end`.
pub fn Span.between(start: Minute, end: Minute) -> Span? {
  if start < end { Span { start, end } } else { none }
}

pub fn Span.minutes(self) -> Int { @end - @start }

pub fn Span.has(self, minute: Int) -> Bool { @start <= minute < @end }

pub fn Span.overlap(self, other: Span) -> Span? {
  claim every minute: Int {
    (result is some(both) and both.has(minute)) == (@has(minute) and other.has(minute))
  }

  Span.between(max(@start, other.start), min(@end, other.end))
}

pub spec fn covers(spans: [Span], minute: Int) -> Bool {
  any span in spans { span.start <= minute < span.end }
}

// The spans are in order, and no two share a minute.
pub spec fn are_apart(spans: [Span]) -> Bool {
  every j in 0..spans.size {
    every i in 0..j { spans[i].end <= spans[j].start }
  }
}

// Returns the positions of the spans that share a minute with the window, from the first up to the
// second.
pub fn overlapping(spans: [Span], window: Span) -> (Size, Size) {
  proved require are_apart(spans)
  claim result.0 <= result.1 <= spans.size
  claim every i, span in spans {
    (result.0 <= i < result.1) == (span.start < window.end and window.start < span.end)
  }

  first = spans.partition_point(span => span.end <= window.start)
  (first, spans.partition_point(span => span.start < window.end))
}
