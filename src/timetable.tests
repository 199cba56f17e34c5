fn window(earliest: Time, deadline: Time, shown: Time) -> Window {
  Window { earliest, deadline, shown }
}

test "a run keeps its time, even if it could now go sooner" {
  expect departures([window(100, 130, 120), window(150, 190, 185)], 0, 60) == [120, 185]
}

test "a run waits for its passengers, and the next one waits for the van" {
  expect departures([window(130, 130, 120), window(150, 190, 185)], 0, 60) == [130, 190]
  expect departures([window(100, 130, 120)], 200, 60) == [200]
}

test "a run goes sooner for its own deadline, or for the next run's" {
  expect departures([window(80, 110, 120)], 0, 60) == [110]
  expect departures([window(100, 130, 120), window(140, 170, 185)], 0, 60) == [110, 170]
}
