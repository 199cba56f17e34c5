// Chooses when each of a van's runs leaves the airport, given who is on them and in what order.
import ./terms { Minutes, Time }
import ./time_off { TimeOff }

pub data Window {
  earliest: Time,  // When the run's last passenger is out.
  deadline: Time,  // If it leaves after this, it keeps someone waiting needlessly past the limit.
  shown: Time,  // When the driver was told that it would leave.
  clear_for: Minutes,  // How much of its trip has to keep clear of the van's time off.
}

spec fn is_drivable(
  times: [Time],
  windows: [Window],
  van_back: Time,
  round_trip: Minutes,
  time_off: TimeOff,
) -> Bool {
  times.size == windows.size and every at in 0..times.size {
    times[at] >= windows[at].earliest
      and time_off.is_clear(times[at], windows[at].clear_for)
      and times[at] >= if at == 0 { van_back } else { times[at - 1] + round_trip }
  }
}

spec fn is_on_time(times: [Time], windows: [Window]) -> Bool {
  times.size == windows.size and every at in 0..times.size { times[at] <= windows[at].deadline }
}

// Returns a time for each run. A run keeps the time that its driver has seen, unless it has to wait
// for a passenger, the van or the end of time off, or has to go sooner to meet its own deadline or
// a later run's.
pub fn departures(
  windows: [Window],
  van_back: Time,
  round_trip: Minutes,
  time_off: TimeOff,
) -> List<Time> {
  // No run leaves before its passengers are out, or before the van is back, or into its time off.
  claim is_drivable(result, windows, van_back, round_trip, time_off)

  // If the deadlines can be met at all, they are.
  claim every other: List<Time> {
    if is_drivable(other, windows, van_back, round_trip, time_off) and is_on_time(other, windows) {
      is_on_time(result, windows)
    }
  }

  // No run goes sooner than its driver has seen by more than the deadlines need.
  claim every other: List<Time> {
    if is_drivable(other, windows, van_back, round_trip, time_off) and is_on_time(other, windows) {
      every at, window in windows { result[at] >= min(window.shown, other[at]) }
    }
  }

  // If the times that the driver has seen still work, they all stay.
  spec shown = windows.map(window => window.shown)
  claim if is_drivable(shown, windows, van_back, round_trip, time_off)
      and is_on_time(shown, windows) {
    result == shown
  }

  latest = latest_times(windows, round_trip, time_off)
  var times = List<Time>(), free_at = van_back
  for at, window in windows {
    invariant free_at == if at == 0 { van_back } else { times[at - 1] + round_trip }
    invariant every other: List<Time> {
      if is_drivable(other, windows, van_back, round_trip, time_off)
          and is_on_time(other, windows) {
        every i in 0..at { times[i] <= latest[i] }
      }
    }

    invariant if is_drivable(shown, windows, van_back, round_trip, time_off)
        and is_on_time(shown, windows) {
      times == shown[..at]
    }

    soonest = time_off.first_clear(max(window.earliest, free_at), window.clear_for)
    preferred = time_off.first_clear(window.shown, window.clear_for)
    leaves = max(soonest, min(preferred, latest[at]))
    times.push(leaves)
    free_at = leaves + round_trip
  }

  times
}

// Returns the last minute at which each run could leave, and let it and the rest meet their
// deadlines.
fn latest_times(windows: [Window], round_trip: Minutes, time_off: TimeOff) -> List<Int> {
  claim result.size == windows.size
  claim every at in 0..windows.size { result[at] <= windows[at].deadline }
  claim every at in 0..windows.size { time_off.is_clear(result[at], windows[at].clear_for) }
  claim every at in 1..windows.size { result[at - 1] + round_trip <= result[at] }

  // No timetable that meets the deadlines has a run leave later.
  claim every other: List<Time> {
    if is_drivable(other, windows, 0, round_trip, time_off) and is_on_time(other, windows) {
      every at in 0..windows.size { other[at] <= result[at] }
    }
  }

  var latest = List.filled(windows.size, 0)
  for at in reverse 0..windows.size {
    deadline = windows[at].deadline
    is_last = at + 1 == windows.size
    limit = if is_last { deadline } else { min(deadline, latest[at + 1] - round_trip) }
    latest[at] = time_off.last_clear(limit, windows[at].clear_for)
  }

  latest
}
