fn rider(ready: Time, bags: terms.Count = 1, uses_wheelchair: Bool = false) -> Rider {
  Rider { name: "someone", needs: Needs { bags, uses_wheelchair }, ready }
}

// A van with two seats and room for three bags, that has a run for one rider at each time.
fn route_with(times: [Time]) -> Route {
  room = Room { seats: 2, bags: 3, wheelchairs: 0 }
  var route = Route { van: "red", room, round_trip: 60, wait_limit: 30, van_back: 0 }
  for at, time in times { route.add(rider(time), :open(at)) }

  route
}

test "a rider joins a run if everyone is then within the waiting limit" {
  route = route_with([100, 300])
  expect route.best_offer(rider(70))?.spot == :join(0)
  expect route.best_offer(rider(130))?.spot == :join(0)
  expect route.best_offer(rider(131))?.spot == :open(1)
  expect route.best_offer(rider(330))?.spot == :join(1)
}

test "a rider doesn't join a run that has no seat or luggage room" {
  var route = route_with([100])
  expect route.best_offer(rider(100, bags: 2))?.spot == :join(0)
  expect route.best_offer(rider(100, bags: 3))?.spot is some(:open(_))

  route.add(rider(100, bags: 0), :join(0))
  expect route.best_offer(rider(100, bags: 0))?.spot == :open(1)
}

test "a van makes no offer to someone it could never carry" {
  expect route_with([]).best_offer(rider(100, bags: 4)) is none
  expect route_with([]).best_offer(rider(100, uses_wheelchair: true)) is none
}

test "an offer's price includes the later runs that it makes late" {
  // The second run is already 10 minutes behind its rider, and would be 35 behind.
  route = route_with([100, 150])
  offer = route.offer(rider(125), :join(0), 125, route.soonest())
  expect offer.cost.price == late_rider_price + 5
}

test "a run leaves when its riders are out and the van is back" {
  expect route_with([100, 150, 300]).departures() == [100, 160, 300]
}

test "a rider who has boarded can't be lifted" {
  var route = route_with([100, 300])
  route.runs[0].riders[0].has_boarded = true
  names: List<Name> = ["someone"]
  expect route.lift(Set.of(names)).map(lifted => lifted.ready) == [300]
  expect route.runs.map(run => run.riders.size) == [1, 0]
}

test "an offer's price includes the wait for time off, for its own run and for later ones" {
  var route = route_with([100, 160])
  route.time_off.put(time_off.Period { from: 220, until: 300 })
  expect route.offer(rider(101), :join(0), 101, route.soonest()).cost.price
    == late_rider_price + 110
  expect route.offer(rider(220), :open(2), 220, route.soonest()).cost.price == late_rider_price + 50
}
