// When stopping at a curb is forbidden. Signs go by the local clock, which a *local time* stands
// for: it's the milliseconds that such a clock shows since the start of 1970.
import json { Json }
import time { TimeOfDay }
import zone { Zone }

const day_ms = 86_400_000
const week_ms = 7 * day_ms

pub type Day = mon | tue | wed | thu | fri | sat | sun
pub type Days = List<Day> where not it.is_empty(), "must have at least one day"

// It begins at `from` on each of the days, and ends just before the clock next shows `to`. So 22:00
// to 06:00 runs overnight, and 00:00 to 00:00 is the whole day.
pub data Restriction is Json { days: Days, from: TimeOfDay, to: TimeOfDay }

// 1970 began on a Thursday.
spec fn is_on(day: Day, local: Int) -> Bool {
  (local.floor_div(day_ms) + 3).floor_mod(7) == Int(day)
}

// The rule as someone reading the sign would apply it, for one of its days.
spec fn sign_forbids(restriction: Restriction, day: Day, local: Int) -> Bool {
  now = local.floor_mod(day_ms)
  from = restriction.from.ms_since_midnight()
  to = restriction.to.ms_since_midnight()
  if from < to {
    is_on(day, local) and from <= now < to
  } else {
    (is_on(day, local) and from <= now) or (is_on(day, local - day_ms) and now < to)
  }
}

spec fn any_forbids(restrictions: [Restriction], local: Int) -> Bool {
  any restriction in restrictions {
    any day in restriction.days { sign_forbids(restriction, day, local) }
  }
}

pub spec fn is_forbidden(restrictions: [Restriction], clocks: Zone, moment: Moment) -> Bool {
  any_forbids(restrictions, moment.ms() + 1000 * clocks.offset_at(moment).seconds)
}

// How long after a local time the restriction is next in force for this day, which is 0 if it is.
fn Restriction.ms_until(self, day: Day, local: Int) -> Int {
  claim result >= 0 and sign_forbids(self, day, local + result)
  claim every later in local..local + result { not sign_forbids(self, day, later) }

  from = @from.ms_since_midnight()
  to = @to.ms_since_midnight()
  length = if from < to { to - from } else { to - from + day_ms }
  since_start = (local - (Int(day) - 3) * day_ms - from).floor_mod(week_ms)
  if since_start < length { 0 } else { week_ms - since_start }
}

// Returns a local time from `first` to `last` at which stopping is forbidden, if there is one.
fn find_forbidden(restrictions: [Restriction], first: Int, last: Int) -> Int? {
  claim if result is some(local) {
    first <= local <= last and any_forbids(restrictions, local)
  } else {
    every local in first..=last { not any_forbids(restrictions, local) }
  }

  for restriction in restrictions {
    for day in restriction.days {
      next = first + restriction.ms_until(day, first)
      if next <= last { return next }
    }
  }

  none
}

// Whether stopping is permitted at both moments, and at all times between them.
pub fn permits_stopping(
  restrictions: [Restriction],
  clocks: Zone,
  first: Moment,
  last: Moment,
) -> Bool {
  require first <= last
  claim result == every moment: Moment {
    if first <= moment <= last { not is_forbidden(restrictions, clocks, moment) }
  }

  // Each part of the time has one offset from UTC, so the local clock doesn't jump during it.
  var start = first
  loop {
    invariant every moment: Moment {
      if first <= moment < start { not is_forbidden(restrictions, clocks, moment) }
    }

    end = if clocks.next_change(start) is some(change) and change <= last {
      change - 1us
    } else {
      last
    }

    offset = 1000 * clocks.offset_at(start).seconds
    if find_forbidden(restrictions, start.ms() + offset, end.ms() + offset) is some(local) {
      spec witness = max(start, Moment.from_ms(local - offset))
      prove start <= witness <= end and is_forbidden(restrictions, clocks, witness)
      return false
    }

    if end == last { return true }
    start = end + 1us
  }
}
