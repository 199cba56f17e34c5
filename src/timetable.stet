// Chooses when each of a van's runs leaves the airport, given who is on them and in what order.
import ./terms { Minutes, Time }

pub data Window {
  earliest: Time,  // When the run's last passenger is out.
  deadline: Time,  // If it leaves after this, it keeps someone waiting needlessly past the limit.
  shown: Time,     // When the driver was told that it would leave.
}

// Returns a time for each run. A run keeps the time that its driver has seen, unless it has to wait
// for a passenger or the van, or has to go sooner to meet its own deadline or a later run's.
pub fn departures(windows: [Window], van_back: Time, round_trip: Minutes) -> List<Time> {
  latest = latest_times(windows, round_trip)
  var times = List<Time>(), free_at = van_back
  for at, window in windows {
    leaves = max(max(window.earliest, free_at), min(window.shown, latest[at]))
    times.push(leaves)
    free_at = leaves + round_trip
  }

  times
}

// Returns the last minute at which each run could leave, and let it and the rest meet their
// deadlines.
fn latest_times(windows: [Window], round_trip: Minutes) -> List<Int> {
  var latest = List.filled(windows.size, 0)
  for at in reverse 0..windows.size {
    deadline = windows[at].deadline
    is_last = at + 1 == windows.size
    latest[at] = if is_last { deadline } else { min(deadline, latest[at + 1] - round_trip) }
  }

  latest
}
