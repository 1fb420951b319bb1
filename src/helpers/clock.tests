// Moves a scene's clock. A scene starts on 2027-03-01, just after 09:00 UTC.
import time
import server/scenarios { checkpoint, move_clock }

// Takes a day of March 2027 and a time in UTC, as in "08T12:00".
pub fn march(when: Str) -> Moment {
  time.parse("2027-03-{when}:00Z") else panic("that isn't a time")
}

pub fn skip_to(moment: Moment) { move_clock(Duration.from_ms(moment.ms() - checkpoint().at)) }
