// Writes a session's times as the local clock showed them.

import zone
import ./sessions { Elapsed, Session }

pub type Calendar { pub readonly session: read Session, shows_offset: Bool }

pub fn Calendar.new(session: Session) -> Calendar {
  // Once the clocks have changed, a time may be ambiguous without its offset.
  claim result.shows_offset == any moment: Moment {
    session.began <= moment <= session.moment_at(session.end().second)
      and session.zone.offset_at(moment).seconds != session.zone.offset_at(session.began).seconds
  }

  offset = session.zone.offset_at(session.began).seconds
  ended = session.moment_at(session.end().second)

  // A zone's next change may only be to its name.
  var now = session.began
  while session.zone.next_change(now) is some(change) and change <= ended {
    invariant session.began <= now and every moment: Moment {
      if session.began <= moment <= now { session.zone.offset_at(moment).seconds == offset }
    }

    if session.zone.offset_at(change).seconds != offset {
      return Calendar { session, shows_offset: true }
    }

    now = change
  }

  Calendar { session, shows_offset: false }
}

// Zone.format would clamp the moment to the years 0 to 9999 in UTC, before it adds the offset.
fn Calendar.format(self, pattern: Str, second: Elapsed) -> Text {
  moment = @session.moment_at(second)
  zone.format(pattern, moment + Duration.from_seconds(@session.zone.offset_at(moment).seconds))
}

fn Calendar.day(self, second: Elapsed) -> Text { @format("%a %Y-%m-%d", second) }

fn Calendar.time(self, second: Elapsed) -> Text {
  clock = @format("%H:%M:%S", second)
  if @shows_offset {
    clock + @session.zone.format("%:z", @session.moment_at(second))
  } else {
    clock
  }
}

pub fn Calendar.span(self, from: Elapsed, to: Elapsed) -> Text {
  end = if @day(from) == @day(to) { @time(to) } else { "{@day(to)} {@time(to)}" }
  "{@day(from)} {@time(from)} to {end}"
}
