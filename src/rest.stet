// Judges one night: how long the rest was, and what recovery time it earned.
import ./spans { Span, covers }
import ./timeline { Timeline }

pub type Threshold = Int where 1 <= it <= spans.minutes_per_day

pub data Rest { longest_minutes: Int, lost_minutes: Int, recovery_minutes: Int }

pub fn Rest.is_broken(self) -> Bool { @recovery_minutes > 0 }

pub fn of_night(night: Span, interruptions: Timeline, threshold: Threshold) -> Rest {
  claim result.lost_minutes
    == range_list(night.start, night.end).count(minute => covers(interruptions.spans, minute))

  // The longest rest really happened, and there was none longer.
  claim result.longest_minutes == 0 or any stretch: Span {
    interruptions.has_room_for(stretch, night) and stretch.minutes() == result.longest_minutes
  }

  claim every stretch: Span {
    if interruptions.has_room_for(stretch, night) { stretch.minutes() <= result.longest_minutes }
  }

  // Recovery time makes up the longest rest to the threshold, or to the whole night if that's less.
  claim result.recovery_minutes == max(min(threshold, night.minutes()) - result.longest_minutes, 0)

  // Nobody earns it by a quiet night or a long enough rest, and nobody who was woken and fell short
  // goes without.
  claim (result.recovery_minutes > 0)
    == (result.longest_minutes < threshold and not interruptions.has_room_for(night, night))
  claim result.recovery_minutes <= night.minutes()
  claim if result.lost_minutes == 0 { result.recovery_minutes == 0 }

  longest = interruptions.longest_free(night)?.minutes() else 0
  needed = min(threshold, night.minutes())
  Rest {
    longest_minutes: longest,
    lost_minutes: interruptions.minutes_in(night),
    recovery_minutes: if longest < needed { needed - longest } else { 0 },
  }
}
