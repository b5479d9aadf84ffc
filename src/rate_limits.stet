// The pauses between the tries of a call that the wiki turns away with 429.
import backoff
import tasks
import web

// A run stops after two such waits in a row, which has to be within five minutes.
pub const max_wait = 130s

pub fn is_limited(reply: web.SendResult) -> Bool { reply.status() == 429 }

pub type Pauses { deadline: MonotonicTime, pub readonly count: Int = 0 }

pub fn Pauses.new(patience: Duration) -> Pauses {
  Pauses { deadline: Clock.monotonic() + patience }
}

pub fn Pauses.time_left(self) -> Duration { @deadline - Clock.monotonic() }

// Pauses and returns true if the call met a rate limit, and there's time to try it again.
pub fn Pauses.wait_out(edit self, reply: web.SendResult) -> Bool {
  if not is_limited(reply) { return false }
  var pause = backoff.delay_after(@count + 1, 100ms, 5s)
  if reply is :response(response) and response.retry_after(Clock.now()) is some(asked) {
    pause = max(pause, asked)
  }

  if pause > @time_left() { return false }
  @count += 1
  tasks.sleep(pause) is :woke
}
