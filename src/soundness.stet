// What's true of a board between commands, and why a repair keeps it true. None of this runs.
part of board

// ## A sound board

pub spec fn Board.is_sound(self) -> Bool {
  opaque
  @is_consistent() and @has_placed_everyone() and @has_no_empty_run()
}

// The roster and the schedules agree. This holds just before a repair too.
spec fn Board.is_consistent(self) -> Bool {
  @is_within_capacity()
    and (@day is not none or not @is_planned)
    and (every van: Name { @roster.vans.has(van) == @schedules.has(van) })
    and (every _, schedule in @schedules {
      schedule.is_numbered() and (@is_planned or schedule.coming.is_empty())
    })
    and every _, delegate in @roster.delegates {
      if delegate.run is some(run) {
        @is_planned
          and (delegate.has_boarded or @is_coming(run))
          and @could_ride(delegate.needs, run)
      }
    }
}

spec fn Board.could_ride(self, needs: Needs, run: RunId) -> Bool {
  @schedules.get(run.van) is some(schedule)
    and run.number <= schedule.last_number
    and @roster.vans.get(run.van) is some(room)
    and (room.has_space_for(needs) or not @is_coming(run))
}

spec fn Schedule.is_numbered(self) -> Bool {
  @coming.all_distinct(it => it.number)
    and (every it in @coming { it.number <= @last_number })
    and every gone in @departed {
      gone.number <= @last_number and every it in @coming { it.number != gone.number }
    }
}

spec fn Board.is_coming(self, run: RunId) -> Bool {
  @schedules.get(run.van) is some(schedule)
    and any it in schedule.coming { it.number == run.number }
}

spec fn Board.could_carry(self, needs: Needs) -> Bool {
  any _, room in @roster.vans { room.has_space_for(needs) }
}

spec fn Board.has_placed_everyone(self) -> Bool {
  every _, delegate in @roster.delegates {
    if @is_planned and @could_carry(delegate.needs) { delegate.run is not none }
  }
}

spec fn Board.has_no_empty_run(self) -> Bool {
  every run: RunId {
    if @is_coming(run) {
      any _, delegate in @roster.delegates { delegate.run == run }
    }
  }
}

// Whoever had a run on that roster has one now, if they're still on the board.
spec fn Board.keeps_runs(self, seen: Roster) -> Bool {
  every name, delegate in @roster.delegates {
    if seen.run_of(name) is not none { delegate.run is not none }
  }
}

// ## From the board to a draft

// A command may have taken people off their runs, but only if they can be given another.
spec fn Board.can_repair(self, seen: Roster) -> Bool {
  opaque
  @is_consistent() and every name, delegate in @roster.delegates {
    (seen.run_of(name) == delegate.run or not delegate.has_boarded)
      and (seen.run_of(name) is none
        or delegate.run is not none
        or (@is_planned and @could_carry(delegate.needs)))
  }
}

spec fn Board.has_rider(self, rider: Rider, seen: Roster) -> Bool {
  @roster.delegates.get(rider.name) is some(delegate)
    and rider.needs == delegate.needs
    and rider.ready == delegate.ready
    and rider.has_boarded == delegate.has_boarded
    and rider.was_on == seen.run_of(rider.name)
}

// The route is one of the board's vans, and each of its runs is coming or new.
spec fn Board.allows(self, route: Route) -> Bool {
  route.is_valid()
    and @roster.vans.get(route.van) == route.room
    and @schedules.get(route.van) is some(schedule)
    and route.round_trip == schedule.round_trip
    and identical(route.time_off, schedule.time_off)
    and route.last_number >= schedule.last_number
    and every run in route.runs {
      run.number > schedule.last_number or @is_coming(RunId { van: route.van, number: run.number })
    }
}

spec fn Board.has_left(self, name: Name) -> Bool {
  @roster.run_of(name) is some(run) and not @is_coming(run)
}

spec fn Board.has_vans_of(self, draft: Draft) -> Bool {
  draft.routes.all_distinct(route => route.van)
    and (every route in draft.routes { @allows(route) })
    and every van, _ in @schedules {
      any route in draft.routes { route.van == van }
    }
}

// The draft has each van once, and each delegate who hasn't left.
spec fn Board.is_drafted_as(self, draft: Draft, seen: Roster) -> Bool {
  @has_vans_of(draft) and every rider: Rider {
    draft.count_of(rider) == Int(@has_rider(rider, seen) and not @has_left(rider.name))
  }
}

proof fn drafted_run_fits(roster: Roster, run: Run, id: RunId) {
  require roster.is_within_capacity(id), run.riders.all_distinct(rider => rider.name)
  require every rider in run.riders {
    roster.delegates.get(rider.name) is some(delegate)
      and delegate.run == id
      and delegate.needs == rider.needs
  }

  claim if roster.vans.get(id.van) is some(room) { run.fits(room) }

  carries_no_less(roster.delegates.entry_list(), run.riders, id)
}

proof fn carries_no_less(entries: [MapEntry<Name, Delegate>], riders: [Rider], id: RunId) {
  require riders.all_distinct(rider => rider.name)
  require every rider in riders {
    any entry in entries {
      entry.key == rider.name and entry.value.run == id and entry.value.needs == rider.needs
    }
  }

  decreases entries.size

  spec delegates = entries.map(entry => entry.value)
  claim roster.seats_taken(delegates, id) >= riders.count(rider => not rider.needs.uses_wheelchair)
  claim roster.wheelchairs_carried(delegates, id)
    >= riders.count(rider => rider.needs.uses_wheelchair)
  claim roster.bags_carried(delegates, id) >= riders.sum(rider => rider.needs.bags)

  if entries.last() is some(last) {
    if last.value.run == id
        and riders.find_where(it => it.name == last.key and it.needs == last.value.needs)
          is some(at) {
      carries_no_less(entries[..entries.size - 1], riders.without(at), id)
    } else {
      carries_no_less(entries[..entries.size - 1], riders, id)
    }
  }
}

proof fn still_drafted(board: Board, first: Draft, draft: Draft, seen: Roster) {
  require board.is_drafted_as(first, seen), draft.rearranges(first)
  claim board.is_drafted_as(draft, seen)
}

// ## From a draft back to the board

spec fn Board.can_adopt(self, draft: Draft) -> Bool {
  @is_planned
    and @is_consistent()
    and @has_vans_of(draft)
    and seating.can_adopt(@roster, draft)
    and (every route in draft.routes { route.has_no_empty_run() })
    and every name, delegate in @roster.delegates {
      draft.times_placed(name) > 0 or @has_left(name) or not @could_carry(delegate.needs)
    }
}

// A name stands for just one rider, so counting names is counting riders.
proof fn counted_by_name(board: Board, draft: Draft, seen: Roster, name: Name) {
  require board.is_drafted_as(draft, seen)
  require every route in draft.routes {
    every run in route.runs {
      every rider in run.riders { board.has_rider(rider, seen) }
    }
  }

  claim draft.times_placed(name) <= 1
  claim if board.roster.delegates.get(name) is some(delegate) and not board.has_left(name) {
    draft.times_placed(name) > 0 or any rider in draft.unplaced { rider.needs == delegate.needs }
  }

  if board.roster.delegates.get(name) is some(delegate) {
    spec rider = Rider {
      name,
      needs: delegate.needs,
      ready: delegate.ready,
      has_boarded: delegate.has_boarded,
      was_on: seen.run_of(name),
    }

    prove every route in draft.routes {
      every run in route.runs {
        run.riders.count(it => it.name == name) == run.riders.count_of(rider)
      }
    }

    prove every route in draft.routes {
      route.runs.sum(run => run.riders.count(it => it.name == name)) == route.count_of(rider)
    }
  } else {
    prove every route in draft.routes {
      every run in route.runs { run.riders.count(it => it.name == name) == 0 }
    }
  }
}

proof fn is_counted(draft: Draft, route_at: Int, run_at: Int, rider: Rider) {
  require 0 <= route_at < draft.routes.size, 0 <= run_at < draft.routes[route_at].runs.size
  require draft.routes[route_at].runs[run_at].riders.has(rider)
  claim draft.count_of(rider) > 0
}

// Whoever is on one of the draft's runs is counted in it, and so is one of the board's delegates.
proof fn drafted_riders(board: Board, draft: Draft, seen: Roster) {
  require board.is_drafted_as(draft, seen)
  claim every i, route in draft.routes {
    every j, run in route.runs {
      every rider in run.riders { board.has_rider(rider, seen) }
    }
  } by {
    is_counted(draft, i, j, rider)
  }
}

proof fn adoptable(board: Board, draft: Draft, seen: Roster) {
  require board.is_planned,
    board.can_repair(seen),
    board.is_drafted_as(draft, seen),
    draft.is_complete()
  require every route in draft.routes { route.has_no_empty_run() }
  claim board.can_adopt(draft)

  drafted_riders(board, draft, seen)

  prove every name: Name { draft.times_placed(name) <= 1 } by {
    counted_by_name(board, draft, seen, name)
  }

  prove every needs: Needs {
    if board.could_carry(needs) { draft.could_carry(needs) }
  }

  prove every name, delegate in board.roster.delegates {
    draft.times_placed(name) > 0 or board.has_left(name) or not board.could_carry(delegate.needs)
  } by {
    counted_by_name(board, draft, seen, name)
  }
}

spec fn Schedule.lists_runs_of(self, route: Route) -> Bool {
  @last_number == route.last_number
    and @coming.size == route.runs.size
    and every at in 0..@coming.size { @coming[at].number == route.runs[at].number }
}

spec fn Board.lists_runs_of(self, route: Route) -> Bool {
  @schedules.get(route.van) is some(schedule) and schedule.lists_runs_of(route)
}

proof fn adopted(board: Board, was: Board, draft: Draft) {
  require was.can_adopt(draft), board.is_planned, board.day == was.day
  require board.is_within_capacity(), seating.differ_only_in_runs(board.roster, was.roster)
  require every name: Name, id: RunId {
    if draft.puts(name, id) { board.roster.run_of(name) == id }
  }

  require every name: Name {
    if draft.times_placed(name) == 0 { board.roster.run_of(name) == was.roster.run_of(name) }
  }

  require every van: Name { board.schedules.has(van) == was.schedules.has(van) }
  require every van: Name {
    board.schedules.get(van)?.departed == was.schedules.get(van)?.departed
  }

  require every route in draft.routes { board.lists_runs_of(route) }
  claim board.is_sound()

  prove every van, schedule in board.schedules { schedule.is_numbered() } by {
    // Naming the van's route saves the prover a long search.
    if draft.routes.first_where(it => it.van == van) is some(route)
        and was.schedules.get(van) is some(then) {
      prove was.allows(route) and schedule.lists_runs_of(route)
      prove then.is_numbered() and schedule.departed == then.departed
    }
  }

  prove every name, delegate in board.roster.delegates {
    if draft.times_placed(name) != 0 {
      delegate.run is some(id) and board.is_coming(id) and board.could_ride(delegate.needs, id)
    }
  } by {
    if draft.routes.first_where(
      it => it.runs.sum(run => run.riders.count(rider => rider.name == name)) != 0
    ) is some(route) {
      if route.runs.first_where(it => it.riders.count(rider => rider.name == name) != 0)
          is some(run) {
        if run.riders.first_where(it => it.name == name) is some(rider) {
          spec placed_on = RunId { van: route.van, number: run.number }
          prove draft.puts(name, placed_on)
          prove delegate.run == placed_on
          prove board.is_coming(placed_on)
          prove was.allows(route) and run.fits(route.room)
          prove seating.knows_riders(was.roster, run.riders, placed_on)
          prove delegate.needs == rider.needs
          fits_alone(run, route.room, rider)
          prove board.could_ride(delegate.needs, placed_on)
        }
      }
    }
  }

  prove every needs: Needs, id: RunId {
    if was.could_ride(needs, id) { board.could_ride(needs, id) }
  }

  prove every name, delegate in board.roster.delegates {
    if draft.times_placed(name) == 0 and delegate.run is some(id) {
      delegate.has_boarded and was.could_ride(delegate.needs, id)
    }
  }

  prove board.is_consistent()
  prove every id: RunId {
    if board.is_coming(id) {
      any _, delegate in board.roster.delegates { delegate.run == id }
    }
  } by {
    if draft.routes.first_where(it => it.van == id.van) is some(route)
        and route.runs.first_where(it => it.number == id.number) is some(run) {
      prove draft.puts(run.riders[0].name, id)
      prove board.roster.run_of(run.riders[0].name) == id
    }
  }
}

proof fn kept_runs(board: Board, was: Board, draft: Draft, seen: Roster) {
  require was.can_repair(seen), board.is_sound(), board.is_planned
  require seating.differ_only_in_runs(board.roster, was.roster)
  require seating.has_only_followed(board.roster, was.roster, draft)
  claim board.keeps_runs(seen)
}

proof fn fits_alone(run: Run, room: Room, rider: Rider) {
  require run.fits(room), run.riders.has(rider)
  claim room.has_space_for(rider.needs)
}

// Only the vans' coming runs differ, and not their round trips, their returns or what has left.
spec fn Board.has_same_vans(self, was: Board) -> Bool {
  every van: Name {
    match (@schedules.get(van), was.schedules.get(van)) {
      (some(now), some(then)) =>
        identical(now, Schedule { ..then, last_number: now.last_number, coming: now.coming })
      (none, none) => true
      else => false
    }
  }
}

// ## Correcting a van

// A van may have been added, or given another round trip.
spec fn Board.differs_only_in_trips(self, was: Board) -> Bool {
  (every van, _ in was.schedules { @schedules.has(van) }) and every van, now in @schedules {
    then = was.schedules.get(van) else Schedule { round_trip: now.round_trip }
    identical(now, Schedule { ..then, round_trip: now.round_trip })
  }
}

proof fn kept_schedules(board: Board, was: Board) {
  require board.differs_only_in_trips(was)
  claim every run: RunId {
    board.is_coming(run) == was.is_coming(run) and board.has_departed(run) == was.has_departed(run)
  }
}

proof fn corrected(board: Board, was: Board) {
  require board.differs_only_in_trips(was), board.roster.only_unseats(was.roster)
  require board.day == was.day, board.is_planned == was.is_planned
  require if was.is_sound() {
    board.is_within_capacity()
      and every van: Name { board.roster.vans.has(van) == board.schedules.has(van) }
  }

  require every name, delegate in board.roster.delegates {
    if was.roster.run_of(name) is not none and delegate.run is none {
      board.could_carry(delegate.needs)
    }
  }

  claim if was.is_sound() { board.can_repair(was.roster) }

  if was.is_sound() {
    kept_schedules(board, was)
    prove every _, schedule in board.schedules { schedule.is_numbered() }
    prove every run: RunId {
      if board.is_coming(run) { board.roster.is_within_capacity(run) }
    }

    prove every name, delegate in board.roster.delegates {
      if delegate.run is some(run) { board.could_ride(delegate.needs, run) }
    } by {
      if delegate.run is some(run) and board.is_coming(run) {
        prove board.roster.is_within_capacity(run)
        has_space_alone(board.roster, name, run)
      }
    }

    prove board.is_consistent()
  }
}

proof fn has_space_alone(roster: Roster, name: Name, id: RunId) {
  require roster.is_within_capacity(id), roster.run_of(name) == id
  claim if roster.vans.get(id.van) is some(room) and roster.delegates.get(name) is some(delegate) {
    room.has_space_for(delegate.needs)
  }
}

// The draft puts nobody who had a run on any other.
spec fn respects_runs(draft: Draft, seen: Roster) -> Bool {
  every name: Name, id: RunId {
    if draft.puts(name, id) and seen.run_of(name) is some(run) { run == id }
  }
}

proof fn drafted_in_place(board: Board, draft: Draft, seen: Roster) {
  require board.is_drafted_as(draft, seen), draft.has_moved_nobody()
  claim respects_runs(draft, seen)

  drafted_riders(board, draft, seen)
}

// ## Retiming

spec fn Schedule.differs_only_in_times(self, was: Schedule) -> Bool {
  identical(self, Schedule { ..was, coming: @coming })
    and @coming.size == was.coming.size
    and every at in 0..@coming.size { @coming[at].number == was.coming[at].number }
}

spec fn Board.differs_only_in_times(self, was: Board) -> Bool {
  identical(self, Board { ..was, schedules: @schedules }) and every van: Name {
    match (@schedules.get(van), was.schedules.get(van)) {
      (some(now), some(then)) => now.differs_only_in_times(then)
      (none, none) => true
      else => false
    }
  }
}

proof fn retimed(board: Board, was: Board) {
  require was.is_sound(), board.differs_only_in_times(was)
  claim board.is_sound()

  prove every run: RunId { board.is_coming(run) == was.is_coming(run) }
  prove every _, schedule in board.schedules { schedule.is_numbered() }
}
