// Sends requests that overlap in time.
import tasks
import server/scenarios { Call, Reply }

// The call has begun, but is still sending its body when `meanwhile` is answered.
pub fn send_across(call: Call, meanwhile: Call) -> Reply {
  slow = Call { ..call, send_duration: 1s }
  (reply, _) = tasks.all(
    () => slow.send(),
    () => {
      _ = tasks.sleep(300ms)
      expect meanwhile.send().status() < 300
    },
  )

  reply
}

// Each caller starts this long after the one before. A request takes some tens of simulated
// milliseconds, so these go from starting together to barely overlapping.
pub fn each_lag() -> Duration { 4ms * each(0..16) }

pub fn race(callers: Int, lag: Duration, send: concurrent fn(Int) -> Reply) -> List<Reply> {
  simulate(only: [], () => tasks.map_index(callers, i => {
    _ = tasks.sleep(lag * i)
    send(i)
  }))
}

pub const racers: List<Text> = ["ann", "bo"]
