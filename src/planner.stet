// Decides who rides on which run. It works on a draft, which the board then adopts through the
// roster, so a mistake here can't overfill a van.
import ./route { Offer, Rider, Route, Search }
import ./terms { Name, Needs, RunId, Time }

// No other report is handled during a repair, so its main search ends after about this many steps.
// A day of 200 delegates in six vans needs far fewer. This isn't a limit on time, or on the
// rest of a repair, and on the largest boards a request can take several seconds.
const max_search_steps = 100_000_000

pub data Draft { routes: List<Route>, unplaced: List<Rider> }

// How many times the draft has this rider, on a run or not.
pub spec fn Draft.count_of(self, rider: Rider) -> Int {
  @routes.sum(route => route.count_of(rider)) + @unplaced.count_of(rider)
}

pub spec fn Draft.follows(self, was: Draft) -> Bool {
  @routes.size == was.routes.size
    and every at in 0..@routes.size { @routes[at].follows(was.routes[at]) }
}

// Nobody has been lost, listed twice or put where they don't fit.
pub spec fn Draft.rearranges(self, was: Draft) -> Bool {
  @follows(was) and every rider: Rider { @count_of(rider) == was.count_of(rider) }
}

pub spec fn Draft.could_carry(self, needs: Needs) -> Bool {
  any route in @routes { route.room.has_space_for(needs) }
}

pub spec fn Draft.is_complete(self) -> Bool {
  every rider in @unplaced { not rider.has_boarded and not @could_carry(rider.needs) }
}

pub spec fn Draft.has_moved_nobody(self) -> Bool {
  (every route in @routes { route.has_moved_nobody() })
    and every rider in @unplaced { rider.was_on is none }
}

pub spec fn Draft.is_pinned(self) -> Bool {
  @has_moved_nobody() and every route in @routes { route.is_pinned }
}

// How a rider stood before a report.
pub data Standing { ready: Time, minutes_late: Int }

// A rider who isn't listed is taken to have been on time.
pub type Standings = Map<Name, Standing>

// Each standing is that of a rider by that name.
pub spec fn Draft.explains(self, standings: Standings) -> Bool {
  every name, standing in standings { @has_late_rider(name, standing.minutes_late) }
}

spec fn Draft.has_late_rider(self, name: Name, minutes: Int) -> Bool {
  any route in @routes {
    not route.has_no_empty_run() or any at, run in route.runs {
      any rider in run.riders {
        rider.name == name and route.lateness_of(rider, at) == minutes
      }
    }
  }
}

pub spec fn hurts_nobody(route: Route, before: Standings) -> Bool {
  route.has_no_empty_run() and every at, run in route.runs {
    every rider in run.riders {
      route.lateness_of(rider, at) <= (before.get(rider.name)?.minutes_late else 0)
    }
  }
}

pub spec fn transfers_nobody(route: Route) -> Bool {
  every run in route.runs {
    every rider in run.riders { not route.is_transfer(rider) }
  }
}

pub spec fn Draft.needs_no_repair(self, before: Standings, reported: Set<Name>) -> Bool {
  @is_complete() and every route in @routes {
    hurts_nobody(route, before)
      and transfers_nobody(route)
      and route.has_none_late_with_time_off(reported)
  }
}

pub fn Draft.standings(self) -> Standings {
  claim every route in @routes {
    every run in route.runs {
      every rider in run.riders { result.has(rider.name) }
    }
  }

  claim @explains(result)

  var standings = Map<Name, Standing>()
  for route in @routes {
    for at, lateness in route.lateness() {
      spec so_far = standings
      for seat, rider in route.runs[at].riders {
        invariant every name: Name {
          if so_far.has(name) { standings.has(name) }
        }

        standings[rider.name] = Standing { ready: rider.ready, minutes_late: lateness[seat] }
      }
    }
  }

  standings
}

pub data Placement { name: Name, run: RunId }

pub spec fn Draft.puts(self, name: Name, id: RunId) -> Bool {
  any route in @routes {
    route.van == id.van and any run in route.runs {
      run.number == id.number and any rider in run.riders { rider.name == name }
    }
  }
}

pub spec fn Draft.times_placed(self, name: Name) -> Int {
  @routes.sum(route => route.runs.sum(run => run.riders.count(rider => rider.name == name)))
}

pub fn Draft.placements(self) -> List<Placement> {
  claim every placement: Placement {
    result.has(placement) == @puts(placement.name, placement.run)
  }

  claim every name: Name { result.count(it => it.name == name) == @times_placed(name) }

  @routes.flat_map(route => route.runs.flat_map(run => {
    id = RunId { van: route.van, number: run.number }
    run.riders.map(rider => Placement { name: rider.name, run: id })
  }))
}

// ## Repairing

// Has a repair move only those who had no run, and fit them in around the rest.
pub fn Draft.pin(edit self) {
  claim @rearranges(old self) and identical(@unplaced, old @unplaced)
  claim if (old self).has_moved_nobody() { @is_pinned() }

  for at in 0..@routes.size { @routes[at].is_pinned = true }
}

// Places whoever has no run, and then looks after those whom a report has hurt, by putting them
// past the waiting limit or further past it, and those `reported` who are late on a van with time
// off. If there are none, nobody is moved.
pub fn Draft.repair(edit self, before: Standings, reported: Set<Name>) {
  proved require every rider in @unplaced { not rider.has_boarded }

  // Nobody is lost or put where they don't fit, and everyone whom a van could carry gets a run.
  claim @rearranges(old self) and @is_complete()
  claim every route in @routes { route.has_no_empty_run() }
  claim if (old self).needs_no_repair(before, reported) { identical(@routes, old @routes) }
  claim if (old self).is_pinned() { @is_pinned() }

  @place_everyone(:every_spot)

  // Mending one van can hurt another's riders, or make room for them, so they're all tried again.
  var steps_left = max_search_steps, is_settled = false
  while not is_settled {
    invariant if (old self).needs_no_repair(before, reported) { identical(@routes, old @routes) }

    is_settled = true
    for at in 0..@routes.size {
      while @best_repair(at, before, edit steps_left) is some(better) {
        self = better
        is_settled = false
      }
    }

    if @reseat_reported(reported) { is_settled = false }
  }

  for at in 0..@routes.size { @routes[at].drop_empty_runs() }
}

// Looks for a place in time for each of those `reported` who is late on a van with time off, and
// returns whether it moved anyone.
//
// This must never be cut off. Time off can make them hours late, so rule 9 in NOTES.md promises
// them any free place even on a board that uses up `max_search_steps`, as test/crowded.py's does.
// It stays quick by moving one rider at a time, and pricing only the spots that could be in time.
fn Draft.reseat_reported(edit self, reported: Set<Name>) -> Bool {
  proved require @is_complete()
  claim @rearranges(old self) and @is_complete()
  claim if (old self).is_pinned() { @is_pinned() }
  claim if every route in old @routes { route.has_none_late_with_time_off(reported) } {
    identical(@routes, old @routes)
  }

  var has_moved_anyone = false
  for name in @routes.flat_map(route => route.late_with_time_off(reported)) {
    var attempt = copy self
    attempt.reseat([name], :in_time)
    if attempt.score() < @score() {
      self = attempt
      has_moved_anyone = true
    }
  }

  has_moved_anyone
}

// Tries finding new places for each of a few groups of one van's riders. Returns the best result,
// or none if nothing beats leaving them where they are.
fn Draft.best_repair(self, at: Size, before: Standings, edit steps_left: Int) -> Draft? {
  proved require @is_complete()
  claim if result is some(better) { better.rearranges(self) and better.is_complete() }
  claim if result is some(better) and @is_pinned() { better.is_pinned() }
  claim if @routes.get(at) is some(route)
      and hurts_nobody(route, before)
      and transfers_nobody(route) {
    result is none
  }

  var best: Draft? = none, best_score = @score()
  for group in @groups_to_move(@routes[at], before) + groups_to_send_back(@routes[at]) {
    if steps_left <= 0 { break }
    steps_left -= group.size * @routes.sum(route => route.steps_per_offer())

    var attempt = copy self
    attempt.reseat(group, :every_spot)
    score = attempt.score()
    if score < best_score {
      best_score = score
      best = attempt
    }
  }

  best
}

// Lower is better.
fn Draft.score(self) -> (Int, Int) {
  (@routes.sum(route => route.price()), @routes.sum(route => route.newcomers()))
}

// The trouble on a run can be mended by moving those who were delayed, or those who are hurt, or
// everyone who hasn't boarded, or by making room for those who are hurt on a run near their time.
// There may be a place for just one of them, so each is also tried alone.
fn Draft.groups_to_move(self, route: Route, before: Standings) -> List<List<Name>> {
  claim if hurts_nobody(route, before) { result.is_empty() }

  var groups = List<List<Name>>(), all_delayed = List<Name>(), is_anyone_hurt = false
  for at, lateness in route.lateness() {
    invariant if hurts_nobody(route, before) { not is_anyone_hurt }

    riders = route.runs[at].riders
    var hurt = List<Rider>()
    for seat, rider in riders {
      invariant if hurts_nobody(route, before) { hurt.is_empty() }

      if lateness[seat] > (before.get(rider.name)?.minutes_late else 0) { hurt.push(rider) }
    }

    delayed =
      riders.filter(rider => before.get(rider.name) is some(was) and was.ready != rider.ready)
    if hurt.is_empty() and delayed.is_empty() { continue }
    if not hurt.is_empty() { is_anyone_hurt = true }

    all_delayed.append(movable(delayed))
    for group in [movable(delayed), movable(hurt), movable(riders)] { groups.push_unique(group) }

    for group in @groups_to_make_room(route, hurt) { groups.push_unique(group) }

    for name in movable(hurt) { groups.push_unique([name]) }
  }

  groups.push_unique(all_delayed)
  if is_anyone_hurt { groups.filter(group => not group.is_empty()) } else { [] }
}

// Later moves may have made a transfer needless, so each one is tried again by itself.
fn groups_to_send_back(route: Route) -> List<List<Name>> {
  claim if transfers_nobody(route) { result.is_empty() }

  transferred = route.runs.flat_map(run => run.riders.filter(rider => route.is_transfer(rider)))
  transferred.map(rider => [rider.name])
}

fn movable(riders: [Rider]) -> List<Name> {
  riders.filter(rider => not rider.has_boarded).map(rider => rider.name)
}

// Room is made in the riders' own van. For a wheelchair user it's also made in any other that could
// carry them, since its riders may well have a choice of vans where they have none.
fn Draft.groups_to_make_room(self, own: Route, hurt: [Rider]) -> List<List<Name>> {
  neediest =
    hurt.filter(rider => not rider.has_boarded).min_by(rider => priority(rider)) else return []
  @routes.filter_map(route => {
    could_help = neediest.needs.uses_wheelchair and route.room.has_space_for(neediest.needs)
    if route.van != own.van and not could_help { return none }

    var group = movable(hurt)
    for name in movable(route.riders_in_the_way(neediest)) { group.push_unique(name) }

    group
  })
}

fn Draft.reseat(edit self, group: [Name], search: Search) {
  proved require @is_complete()
  claim @rearranges(old self) and @is_complete()
  claim if (old self).is_pinned() { @is_pinned() }

  names = Set.of(group)
  for at in 0..@routes.size { @unplaced.append(@routes[at].lift(names)) }

  @place_everyone(search)
}

// ## Placing

// Wheelchair users go first, since fewer vans can take them, and the rest go in the order that they
// come out.
fn priority(rider: Rider) -> (Bool, Time, Str) {
  (not rider.needs.uses_wheelchair, rider.ready, rider.name[..])
}

// Finds a run for everyone who has none, unless no van could ever carry them.
fn Draft.place_everyone(edit self, search: Search) {
  proved require every rider in @unplaced { not rider.has_boarded }
  claim @rearranges(old self) and @is_complete()
  claim if (old self).is_complete() { identical(@routes, old @routes) }
  claim if (old self).is_pinned() { @is_pinned() }

  var riders = replace(edit @unplaced, [])
  riders.sort_by(rider => priority(rider))
  for done, rider in riders {
    invariant @follows(old self) and @is_complete()
    invariant every other: Rider {
      @count_of(other) + riders.count_of(other)
        == (old self).count_of(other) + riders[..done].count_of(other)
    }

    match @best_offer(rider, search) {
      some((at, offer)) => @routes[at].add(rider, offer.spot)
      none => @unplaced.push(rider)
    }
  }
}

// Returns the best offer, and the position of the route that made it.
fn Draft.best_offer(self, rider: Rider, search: Search) -> (Size, Offer)? {
  claim (result is not none) == @could_carry(rider.needs)
  claim if result is some((at, offer)) {
    at < @routes.size and @routes[at].can_take(rider, offer.spot)
  }

  var offers = List<(Size, Offer)>()
  for at, route in @routes {
    invariant every made in offers { made.0 < at and @routes[made.0].can_take(rider, made.1.spot) }

    if route.best_offer(rider, search) is some(offer) { offers.push((at, offer)) }
  }

  offers.min_by(((_, offer)) => offer.cost)
}
