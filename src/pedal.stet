// Works out when the sustain pedal was down.
import ./log { Event, Log, Time }

// A hold lasts until the log says that the pedal is up. If it never does, there's no end.
data Hold { start: Time, end: Time? }

// Each `pedal down` starts a hold, even during another. So both starts and ends are in order.
pub type Pedal { holds: List<Hold> }
  claim every j in 0..@holds.size {
    every i in 0..j { is_in_order(@holds[i], @holds[j]) }
  }

spec fn is_in_order(first: Hold, second: Hold) -> Bool {
  first.start <= second.start and lasts_until_end_of(second, first)
}

spec fn lasts_until_end_of(hold: Hold, other: Hold) -> Bool {
  if hold.end is some(end) { other.end is some(other_end) and other_end <= end }
}

// The log has the pedal going down by `from`, and not coming up after that until `to`.
pub spec fn is_held(events: [Event], from: Int, to: Int) -> Bool {
  any at, event in events {
    event.action is :pedal_down and event.time <= from and stays_down(events, at, to)
  }
}

spec fn stays_down(events: [Event], at: Int, until: Int) -> Bool {
  every later, event in events {
    if later > at and event.action is :pedal_up { event.time >= until }
  }
}

// Whenever the log has the pedal going down before `to`, it has it up again by `from`.
pub spec fn is_up(events: [Event], from: Int, to: Int) -> Bool {
  every at, event in events {
    if event.action is :pedal_down and event.time < to { is_lifted_by(events, at, from) }
  }
}

spec fn is_lifted_by(events: [Event], at: Int, time: Int) -> Bool {
  any later, event in events {
    later > at and event.action is :pedal_up and event.time <= time
  }
}

pub spec fn Pedal.is_clear(self, from: Int, to: Int) -> Bool {
  every hold in @holds { misses(hold, from, to) }
}

spec fn misses(hold: Hold, from: Int, to: Int) -> Bool {
  hold.start >= to or (hold.end is some(end) and end <= from)
}

pub spec fn Pedal.covers(self, from: Int, to: Int) -> Bool {
  any hold in @holds { hold.start <= from and (hold.end else to) >= to }
}

pub fn Pedal.new(night: Log) -> Pedal {
  claim every from: Int, to: Int {
    if is_held(night.events, from, to) { result.covers(from, to) }
  }

  claim every from: Int, to: Int { result.is_clear(from, to) == is_up(night.events, from, to) }

  var holds = List<Hold>(), next_lift: Time? = none
  for at, event in reverse night.events {
    invariant if next_lift is some(time) { is_later_lift(night.events, at - 1, time) }

    invariant every later in at..night.events.size {
      if night.events[later].action is :pedal_up {
        next_lift is some(time) and time <= night.events[later].time
      }
    }

    invariant every hold in holds {
      any down in at..night.events.size { is_hold_of(hold, night.events, down) }
    }

    invariant every down in at..night.events.size {
      if night.events[down].action is :pedal_down {
        any hold in holds { is_hold_of(hold, night.events, down) }
      }
    }

    if event.action is :pedal_up { next_lift = event.time }
    if event.action is :pedal_down { holds.push(Hold { start: event.time, end: next_lift }) }
  }

  Pedal { holds: holds.reversed() }
}

// The hold runs from the `pedal down` at this position to the first `pedal up` after it.
spec fn is_hold_of(hold: Hold, events: [Event], at: Int) -> Bool {
  0 <= at < events.size
    and events[at].action is :pedal_down
    and hold.start == events[at].time
    and (if hold.end is some(end) { is_later_lift(events, at, end) })
    and every later, event in events {
      if later > at and event.action is :pedal_up { hold.end is some(end) and end <= event.time }
    }
}

spec fn is_later_lift(events: [Event], at: Int, time: Int) -> Bool {
  any later, event in events {
    later > at and event.action is :pedal_up and event.time == time
  }
}

// Returns when the pedal went down, if the log never lifts it after that.
pub fn Pedal.stuck_since(self) -> Time? { @holds.first_where(hold => hold.end is none)?.start }

// Returns the longest that the pedal was up without a break, between these two times.
pub fn Pedal.longest_lift(self, from: Int, to: Time) -> Int {
  claim if @covers(from, to) or to <= from { result == 0 }
  claim result <= max(to - from, 0)
  claim if result > 0 {
    any start: Int, end: Int {
      from <= start and end <= to and end - start == result and @is_clear(start, end)
    }
  }

  claim every start: Int, end: Int {
    if from <= start and end <= to and @is_clear(start, end) { end - start <= result }
  }

  first = @holds.partition_point(hold => hold.end is some(end) and end < from)
  var longest = 0, lifted_at = from
  for at in first..@holds.size {
    invariant lifted_at >= from
    invariant if @covers(from, to) { longest == 0 }
    invariant every start: Int, end: Int {
      if from <= start and end <= to and @is_clear(start, end) {
        end - start <= longest or lifted_at <= start
      }
    }

    invariant if longest > 0 {
      any start: Int, end: Int {
        from <= start and end <= to and end - start == longest and @is_clear(start, end)
      }
    }

    hold = @holds[at]
    prove if lifted_at < to { @is_clear(lifted_at, min(hold.start, to)) }

    // A held pedal may log many positions, and those holds all end together.
    if hold.start >= to or lifted_at >= to { break }
    longest = max(longest, hold.start - lifted_at)
    lifted_at = max(lifted_at, hold.end else to)
  }

  prove if lifted_at < to { @is_clear(lifted_at, to) }
  max(longest, to - lifted_at)
}
