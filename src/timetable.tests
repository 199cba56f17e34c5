fn window(earliest: Time, deadline: Time, shown: Time) -> Window {
  Window { earliest, deadline, shown, clear_for: 60 }
}

fn off(periods: [(Time, Time)]) -> TimeOff {
  var all = TimeOff()
  for (from, until) in periods { all.put(time_off.Period { from, until }) }

  all
}

test "a run keeps its time, even if it could now go sooner" {
  expect departures([window(100, 130, 120), window(150, 190, 185)], 0, 60, off([])) == [120, 185]
}

test "a run waits for its passengers, and the next one waits for the van" {
  expect departures([window(130, 130, 120), window(150, 190, 185)], 0, 60, off([])) == [130, 190]
  expect departures([window(100, 130, 120)], 200, 60, off([])) == [200]
}

test "a run goes sooner for its own deadline, or for the next run's" {
  expect departures([window(80, 110, 120)], 0, 60, off([])) == [110]
  expect departures([window(100, 130, 120), window(140, 170, 185)], 0, 60, off([])) == [110, 170]
}

test "a run may be back just as time off begins, and leave just as it ends" {
  expect departures([window(100, 130, 120)], 0, 60, off([(50, 120), (180, 200)])) == [120]
}

test "a run waits for time off to end, or goes before it if it can't wait that long" {
  expect departures([window(100, 200, 120)], 0, 60, off([(179, 200)])) == [200]
  expect departures([window(100, 199, 120)], 0, 60, off([(179, 200)])) == [119]
  expect departures([window(120, 199, 120)], 0, 60, off([(179, 200)])) == [200]
}

test "a run goes sooner, so that the next one is back before time off" {
  windows = [window(100, 130, 120), window(150, 190, 185)]
  expect departures(windows, 0, 60, off([(230, 400)])) == [110, 170]
}

test "a run passes over periods that overlap, and gaps that are too short" {
  periods = off([(100, 300), (150, 160), (359, 400), (460, 500)])
  expect departures([window(100, 130, 100)], 0, 60, periods) == [400]
  expect departures([window(0, 399, 399)], 0, 60, periods) == [40]
}
