// Tries a call again, after a pause, for as long as the wiki turns it away with 429.
import backoff
import tasks
import web

// A run stops after two such waits in a row, which has to be within five minutes.
pub const max_wait = 130s

pub fn is_limited(reply: web.SendResult) -> Bool { reply.status() == 429 }

// Returns the first reply that isn't a 429, or else the last that there was time for.
pub fn persist<E>(
  patience: Duration,
  try_once: fn(Pauses) -> web.SendResult fails E,
) -> web.SendResult {
  var pauses = Pauses { deadline: Clock.monotonic() + patience }
  loop {
    reply = try_once(pauses)
    if not pauses.wait_out(reply) { return reply }
  }
}

// The pauses that a call has made so far.
pub type Pauses { deadline: MonotonicTime, count: Int = 0 }

pub fn Pauses.time_left(self) -> Duration { @deadline - Clock.monotonic() }

pub fn Pauses.is_second_try(self) -> Bool { @count == 1 }

// Pauses and returns true if the call met a rate limit, and there's time to try it again.
fn Pauses.wait_out(edit self, reply: web.SendResult) -> Bool {
  if not is_limited(reply) { return false }
  var pause = backoff.delay_after(@count + 1, 100ms, 5s)
  if reply is :response(response) and response.retry_after(Clock.now()) is some(asked) {
    pause = max(pause, asked)
  }

  if pause > @time_left() { return false }
  @count += 1
  tasks.sleep(pause) is :woke
}
