// When things happen in a scene.
import time

// A scene starts just after 09:00 on this day.
pub fn today_at(clock: Str) -> Moment {
  time.parse("2027-03-01T{clock}:00Z") else panic("that isn't a time")
}
