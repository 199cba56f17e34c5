// Chooses when each of a van's runs leaves the airport, given who is on them and in what order.
import ./terms { Minutes, Time }

pub data Window {
  earliest: Time,  // When the run's last passenger is out.
  deadline: Time,  // If it leaves after this, it keeps someone waiting needlessly past the limit.
  shown: Time,     // When the driver was told that it would leave.
}

spec fn is_drivable(times: [Time], windows: [Window], van_back: Time, round_trip: Minutes) -> Bool {
  times.size == windows.size and every at in 0..times.size {
    times[at] >= windows[at].earliest
      and times[at] >= if at == 0 { van_back } else { times[at - 1] + round_trip }
  }
}

spec fn is_on_time(times: [Time], windows: [Window]) -> Bool {
  times.size == windows.size and every at in 0..times.size { times[at] <= windows[at].deadline }
}

// Returns a time for each run. A run keeps the time that its driver has seen, unless it has to wait
// for a passenger or the van, or has to go sooner to meet its own deadline or a later run's.
pub fn departures(windows: [Window], van_back: Time, round_trip: Minutes) -> List<Time> {
  // No run leaves before its passengers are out, or before the van is back.
  claim is_drivable(result, windows, van_back, round_trip)

  // If the deadlines can be met at all, they are.
  claim every other: List<Time> {
    if is_drivable(other, windows, van_back, round_trip) and is_on_time(other, windows) {
      is_on_time(result, windows)
    }
  }

  // If the times that the driver has seen still work, they all stay.
  spec shown = windows.map(window => window.shown)
  claim if is_drivable(shown, windows, van_back, round_trip) and is_on_time(shown, windows) {
    result == shown
  }

  latest = latest_times(windows, round_trip)
  var times = List<Time>(), free_at = van_back
  for at, window in windows {
    invariant free_at == if at == 0 { van_back } else { times[at - 1] + round_trip }
    invariant every other: List<Time> {
      if is_drivable(other, windows, van_back, round_trip) and is_on_time(other, windows) {
        every i in 0..at { times[i] <= latest[i] }
      }
    }

    invariant if is_drivable(shown, windows, van_back, round_trip) and is_on_time(shown, windows) {
      times == shown[..at]
    }

    leaves = max(max(window.earliest, free_at), min(window.shown, latest[at]))
    times.push(leaves)
    free_at = leaves + round_trip
  }

  times
}

// Returns the last minute at which each run could leave, and let it and the rest meet their
// deadlines.
fn latest_times(windows: [Window], round_trip: Minutes) -> List<Int> {
  claim result.size == windows.size
  claim every at in 0..windows.size { result[at] <= windows[at].deadline }
  claim every at in 1..windows.size { result[at - 1] + round_trip <= result[at] }

  // No timetable that meets the deadlines has a run leave later.
  claim every other: List<Time> {
    if is_drivable(other, windows, 0, round_trip) and is_on_time(other, windows) {
      every at in 0..windows.size { other[at] <= result[at] }
    }
  }

  var latest = List.filled(windows.size, 0)
  for at in reverse 0..windows.size {
    deadline = windows[at].deadline
    is_last = at + 1 == windows.size
    latest[at] = if is_last { deadline } else { min(deadline, latest[at + 1] - round_trip) }
  }

  latest
}
