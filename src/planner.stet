// Decides who rides on which run. It works on a draft, which the board then adopts through the
// roster, so a mistake here can't overfill a van.
import ./route { Offer, Rider, Route }
import ./terms { Name, RunId, Time }

pub data Draft { routes: List<Route>, unplaced: List<Rider> }

// How a rider stood before a report.
pub data Standing { ready: Time, minutes_late: Int }

// A rider who isn't listed is taken to be new, and to have been on time.
pub type Standings = Map<Name, Standing>

pub fn Draft.standings(self) -> Standings {
  var standings = Map<Name, Standing>()
  for route in @routes {
    for at, lateness in route.lateness() {
      for seat, rider in route.runs[at].riders {
        standings[rider.name] = Standing { ready: rider.ready, minutes_late: lateness[seat] }
      }
    }
  }

  standings
}

pub data Placement { name: Name, run: RunId }

pub fn Draft.placements(self) -> List<Placement> {
  @routes.flat_map(route => route.runs.flat_map(run => {
    id = RunId { van: route.van, number: run.number }
    run.riders.map(rider => Placement { name: rider.name, run: id })
  }))
}

// ## Repairing

// Places whoever has no run, and then looks after those whom a report has hurt, by putting them
// past the waiting limit or further past it. If it has hurt nobody, nobody is moved.
pub fn Draft.repair(edit self, before: Standings) {
  @place_everyone()
  for at in 0..@routes.size {
    while @best_repair(at, before) is some(better) { self = better }
  }

  for edit route in @routes { route.runs.retain(run => not run.riders.is_empty()) }
}

// Tries finding new places for each of a few groups of one van's riders. Returns the best result,
// or none if nothing beats leaving them where they are.
fn Draft.best_repair(self, at: Size, before: Standings) -> Draft? {
  var best: Draft? = none, best_score = @score()
  for group in groups_to_move(@routes[at], before) {
    var attempt = copy self
    attempt.reseat(group)
    score = attempt.score()
    if score < best_score {
      best_score = score
      best = attempt
    }
  }

  best
}

// Lower is better.
fn Draft.score(self) -> (Int, Int) {
  (@routes.sum(route => route.price()), @routes.sum(route => route.newcomers()))
}

// The trouble on a run can be mended by moving those who were delayed, or those whom they keep
// waiting, or everyone who hasn't boarded.
fn groups_to_move(route: Route, before: Standings) -> List<List<Name>> {
  var groups = List<List<Name>>(), all_delayed = List<Name>(), is_anyone_hurt = false
  for at, lateness in route.lateness() {
    riders = route.runs[at].riders
    var delayed = List<Name>(), hurt = List<Name>(), movable = List<Name>(), is_troubled = false
    for seat, rider in riders {
      standing = before.get(rider.name)
      is_hurt = lateness[seat] > (standing?.minutes_late else 0)
      if is_hurt { is_troubled = true }
      if rider.has_boarded { continue }

      movable.push(rider.name)
      if is_hurt { hurt.push(rider.name) }
      if standing is some(was) and was.ready != rider.ready { delayed.push(rider.name) }
    }

    if is_troubled { is_anyone_hurt = true } else if delayed.is_empty() { continue }
    all_delayed.extend(delayed)
    for group in [delayed, hurt, movable] { groups.push_unique(group) }
  }

  groups.push_unique(all_delayed)
  if is_anyone_hurt { groups.filter(group => not group.is_empty()) } else { [] }
}

fn Draft.reseat(edit self, group: [Name]) {
  names = Set.of(group)
  for edit route in @routes { @unplaced.append(route.lift(names)) }

  @place_everyone()
}

// ## Placing

// Finds a run for everyone who has none, unless no van could ever carry them. Wheelchair users go
// first, since fewer vans can take them, and the rest go in the order that they come out.
fn Draft.place_everyone(edit self) {
  var riders = replace(edit @unplaced, [])
  riders.sort_by(rider => (not rider.needs.uses_wheelchair, rider.ready, rider.name[..]))
  for rider in take riders {
    match @best_offer(rider) {
      some((at, offer)) => @routes[at].add(rider, offer.spot)
      none => @unplaced.push(rider)
    }
  }
}

// Returns the best offer, and the position of the route that made it.
fn Draft.best_offer(self, rider: Rider) -> (Size, Offer)? {
  var offers = List<(Size, Offer)>()
  for at, route in @routes {
    if route.best_offer(rider) is some(offer) { offers.push((at, offer)) }
  }

  offers.min_by(((_, offer)) => offer.cost)
}
