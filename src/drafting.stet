// Turns the board's coming runs into a draft for the planner, and puts a draft back on the board.
part of board

// ## From the board to a draft

// Returns the coming runs as they stand, or none if there's no plan yet. `seen` is the roster that
// the drivers have seen.
fn Board.draft(self, seen: Roster, now: Moment) -> Draft? {
  claim (result is not none) == @is_planned
  claim if result is some(draft) {
    every rider in draft.unplaced { not rider.has_boarded }
  }

  claim if result is some(draft) and @can_repair(seen) { @is_drafted_as(draft, seen) }
  claim if result is some(draft) and @has_same_runs(seen) { draft.has_moved_nobody() }
  claim if result is some(draft) and @is_sound() {
    draft.is_complete() and every route in draft.routes { @agrees_with(route, now) }
  }

  if not @is_planned { return none }
  day = @day else panic("a plan has a day")
  manifests = @roster.manifests()
  var routes = List<Route>()
  for van, _ in @schedules {
    invariant if @is_sound() {
      every route in routes { @agrees_with(route, now) }
    }

    invariant every route in routes {
      not _rest.has(route.van) and @roster.vans.get(route.van) == route.room
    }

    invariant if @has_same_runs(seen) {
      every route in routes { route.has_moved_nobody() }
    }

    invariant routes.all_distinct(route => route.van)
    invariant every other, _ in @schedules {
      _rest.has(other) or any route in routes { route.van == other }
    }

    invariant if @can_repair(seen) {
      every route in routes { @allows(route) }
    }

    invariant if @can_repair(seen) {
      every rider: Rider {
        routes.sum(route => route.count_of(rider)) == Int(
          @has_rider(rider, seen)
            and @roster.run_of(rider.name) is some(run)
            and @is_coming(run)
            and not _rest.has(run.van)
        )
      }
    }

    routes.push(@route(van, day, manifests, seen, now))
  }

  unplaced = @roster.delegates.keys().filter(name => @roster.delegates[name].run is none)
  prove unplaced.all_distinct(name => name)
  prove every name: Name {
    unplaced.has(name) == (@roster.delegates.has(name) and @roster.run_of(name) is none)
  }

  draft = Draft { routes, unplaced: @riders(unplaced, seen) }
  prove every needs: Needs {
    if draft.could_carry(needs) { @could_carry(needs) }
  }

  prove if @is_sound() {
    every rider in draft.unplaced { not @could_carry(rider.needs) }
  }

  draft
}

fn Board.route(
  self,
  van: Name,
  day: Day,
  manifests: Map<RunId, List<Name>>,
  seen: Roster,
  now: Moment,
) -> Route {
  proved require @roster.is_listed_in(manifests)
  claim result.van == van and @roster.vans.get(van) == result.room
  claim if @is_sound() and @day == day { @agrees_with(result, now) }
  claim if @has_same_runs(seen) { result.has_moved_nobody() }
  claim if @can_repair(seen) { @allows(result) }
  claim if @can_repair(seen) {
    every rider: Rider {
      result.count_of(rider) == Int(
        @has_rider(rider, seen)
          and @roster.run_of(rider.name) is some(run)
          and run.van == van
          and @is_coming(run)
      )
    }
  }

  schedule = @schedules[van]
  room = @roster.vans[van]
  var runs = List<Run>()
  for at, departure in schedule.coming {
    invariant if @has_no_empty_run() {
      runs.size == at and every i, run in runs {
        run.number == schedule.coming[i].number and @has_run(van, run)
      }
    }

    invariant every run in runs {
      any i in 0..at { schedule.coming[i].number == run.number }
    }

    invariant if @has_same_runs(seen) {
      every run in runs {
        every rider in run.riders { rider.was_on == RunId { van, number: run.number } }
      }
    }

    invariant if @can_repair(seen) { runs.all_distinct(run => run.number) }
    invariant if @can_repair(seen) {
      every run in runs { run.fits(room) and run.keeps_boarded(van) }
    }

    invariant if @can_repair(seen) {
      every rider: Rider {
        runs.sum(run => run.riders.count_of(rider)) == Int(
          @has_rider(rider, seen)
            and @roster.run_of(rider.name) is some(id)
            and id.van == van
            and any i in 0..at { schedule.coming[i].number == id.number }
        )
      }
    }

    id = RunId { van, number: departure.number }
    prove @is_coming(id)
    prove every name, delegate in @roster.delegates {
      if delegate.run == id { manifests.get(id) is some(listed) and listed.has(name) }
    }

    names = manifests.get(id) else continue
    run = Run { number: departure.number, shown: departure.leaves, riders: @riders(names, seen) }
    prove if @can_repair(seen) { run.fits(room) } by { drafted_run_fits(@roster, run, id) }
    prove @has_run(van, run)
    runs.push(run)
  }

  route = Route {
    van,
    room,
    round_trip: schedule.round_trip,
    wait_limit: day.wait_limit,
    van_back: max(schedule.back_at, day.time_at(now)),
    time_off: schedule.time_off,
    last_number: schedule.last_number,
    runs,
  }

  prove if @is_sound() and @day == day { @agrees_with(route, now) } by {
    drafted_lateness(self, route, day, now)
  }

  route
}

fn Board.riders(self, names: [Name], seen: Roster) -> List<Rider> {
  proved require names.all_distinct(name => name)
  claim result.size == names.size
  claim every at, rider in result { rider.name == names[at] and @has_rider(rider, seen) }
  claim every rider: Rider {
    result.count_of(rider) == Int(@has_rider(rider, seen) and names.has(rider.name))
  }

  names.map(name => {
    delegate = @roster.delegates[name]
    Rider {
      name,
      needs: delegate.needs,
      ready: delegate.ready,
      has_boarded: delegate.has_boarded,
      was_on: seen.delegates.get(name)?.run,
    }
  })
}

// ## From a draft back to the board

fn Board.adopt(edit self, draft: Draft) {
  claim if (old self).can_adopt(draft) { seating.reject_plan never called }
  claim if (old self).can_adopt(draft) { succeeds and @is_sound() }
  claim if (old self).can_adopt(draft)
      and every route in draft.routes { (old self).confirms_boardings(route) } {
    @respects_time_off()
  }

  claim if seating.moves_nobody(old @roster, draft) { identical(@roster, old @roster) }
  claim seating.differ_only_in_runs(@roster, old @roster)
  claim if succeeds { seating.has_only_followed(@roster, old @roster, draft) }
  claim @has_same_vans(old self)

  seating.adopt(edit @roster, draft)
  for done, route in draft.routes {
    invariant @has_same_vans(old self)
    invariant if (old self).can_adopt(draft) {
      every i, it in draft.routes {
        @schedules.get(it.van) is some(schedule)
          and schedule.round_trip == it.round_trip
          and identical(schedule.time_off, it.time_off)
          and (i >= done or schedule.is_timed_for(it))
      }
    }

    @schedules[route.van].set_runs(route)
  }

  prove every run: RunId {
    if (old self).has_anyone_aboard(run) { @has_anyone_aboard(run) }
  }

  prove every it in draft.routes {
    if (old self).can_adopt(draft) and (old self).confirms_boardings(it) {
      @respects_periods(it.van, @schedules[it.van])
    }
  }

  prove if (old self).can_adopt(draft) { @is_sound() } by { adopted(self, old self, draft) }
}

fn Schedule.set_runs(edit self, route: Route) {
  claim @lists_runs_of(route) and route.is_clear_at(@coming.map(run => run.leaves))

  times = route.departures()
  @last_number = route.last_number
  @coming =
    List.filled_by(times.size, at => Departure { number: route.runs[at].number, leaves: times[at] })
}

// Has each of these vans' runs leave as soon as it can, whatever time its driver has seen.
fn Board.retime_runs(edit self, vans: [Name], now: Moment) {
  claim if (old self).is_sound() { @is_sound() }
  claim if (old self).is_sound() and (old self).respects_time_off() { @respects_time_off() }

  draft = @draft(@roster, now) else return
  for route in draft.routes {
    invariant @differs_only_in_times(old self)
    invariant if (old self).is_sound() and (old self).respects_time_off() { @respects_time_off() }

    if vans.has(route.van) { @schedules[route.van].retime(route.soonest()) }
  }

  prove if (old self).is_sound() { @is_sound() } by { retimed(self, old self) }
}

fn Schedule.retime(edit self, times: [Time]) {
  claim @differs_only_in_times(old self)
  claim every at, leaves in times { @coming[at].leaves == leaves }

  for at, leaves in times { @coming[at].leaves = leaves }
}
