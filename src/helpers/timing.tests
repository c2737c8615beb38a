// When things happen in a scene.
import tasks
import time
import server/scenarios { Call, Reply }

// A scene starts just after 09:00 on this day.
pub fn today_at(clock: Str) -> Moment {
  time.parse("2027-03-01T{clock}:00Z") else panic("that isn't a time")
}

// When something changes, for someone who is asked to confirm a decision about it.
pub type Timing = before_asking | while_asking | as_it_is_sent

// Sends these calls at once, and returns their replies in the same order. Inside
// `simulate(only: [], …)`, the server takes them in many different orders.
pub fn race(calls: [Call]) -> List<Reply> { tasks.map_index(calls.size, i => calls[i].send()) }

pub fn has_worked(reply: Reply) -> Bool { reply.status() < 300 }
