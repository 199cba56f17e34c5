// Puts the delegates where a draft has them.
import ./planner { Draft }
import ./roster { Delegate, Roster }
import ./route { Rider, Run }
import ./terms { Name, Needs, RunId }

// The claims name this function, to say that it's never reached.
pub fn reject_plan(reason: Str) -> never { panic("the planner {reason}") }

// The draft has the roster's own vans and delegates, and knows of everyone who is on its runs.
pub spec fn can_adopt(roster: Roster, draft: Draft) -> Bool {
  draft.routes.all_distinct(route => route.van)
    and (every name: Name { draft.times_placed(name) <= 1 })
    and every route in draft.routes {
      route.is_valid() and roster.vans.get(route.van) == route.room and every run in route.runs {
        id = RunId { van: route.van, number: run.number }
        knows_riders(roster, run.riders, id) and every name, delegate in roster.delegates {
          if delegate.run == id { draft.times_placed(name) > 0 }
        }
      }
    }
}

pub spec fn knows_riders(roster: Roster, riders: [Rider], id: RunId) -> Bool {
  every rider in riders {
    roster.delegates.get(rider.name) is some(delegate)
      and delegate.needs == rider.needs
      and (delegate.run == id or not delegate.has_boarded)
  }
}

pub spec fn differ_only_in_runs(roster: Roster, was: Roster) -> Bool {
  identical(roster.vans, was.vans) and every name: Name {
    match (roster.delegates.get(name), was.delegates.get(name)) {
      (some(now), some(then)) => now.needs == then.needs
        and now.has_boarded == then.has_boarded
        and now.ready == then.ready
        and now.flight == then.flight
        and now.held_until == then.held_until
      (none, none) => true
      else => false
    }
  }
}

pub spec fn moves_nobody(roster: Roster, draft: Draft) -> Bool {
  every name: Name, id: RunId {
    if draft.puts(name, id) { roster.run_of(name) == id }
  }
}

// Each delegate has the run that they had, or one that the draft puts them on.
pub spec fn has_only_followed(roster: Roster, was: Roster, draft: Draft) -> Bool {
  every name: Name {
    roster.run_of(name) == was.run_of(name)
      or (roster.run_of(name) is some(id) and draft.puts(name, id))
  }
}

pub fn adopt(edit roster: Roster, draft: Draft) {
  claim if can_adopt(old roster, draft) { reject_plan never called }
  claim if can_adopt(old roster, draft) { succeeds }
  claim roster.keeps_capacity(old roster)
  claim differ_only_in_runs(roster, old roster)
  claim roster.keeps_boarded(old roster)
  claim if moves_nobody(old roster, draft) { identical(roster, old roster) }
  claim if succeeds and can_adopt(old roster, draft) {
    every name: Name, id: RunId {
      if draft.puts(name, id) { roster.run_of(name) == id }
    }
  }

  claim every name: Name {
    if draft.times_placed(name) == 0 { roster.run_of(name) == (old roster).run_of(name) }
  }

  claim if succeeds { has_only_followed(roster, old roster, draft) }

  // Everyone who moves gets off before anyone gets on, since two of them may be swapping.
  placements = draft.placements()
  moves = placements.filter(move => roster.delegates[move.name].run != move.run)
  prove if moves_nobody(roster, draft) { moves.is_empty() }
  spec is_valid = can_adopt(roster, draft)
  prove if is_valid { placements.all_distinct(it => it.name) } by { counted_once(placements) }
  prove if is_valid { moves.all_distinct(it => it.name) }
  prove every move in moves {
    draft.puts(move.name, move.run) and draft.times_placed(move.name) > 0
  }

  prove if is_valid {
    every move in moves {
      roster.delegates.get(move.name) is some(delegate) and not delegate.has_boarded
    }
  }

  prove every name: Name, id: RunId {
    if draft.puts(name, id) { placements.has(planner.Placement { name, run: id }) }
  }

  prove every name: Name, id: RunId {
    if draft.puts(name, id) and roster.run_of(name) != id {
      any move in moves { move.name == name and move.run == id }
    }
  }

  prove every name: Name, id: RunId {
    if roster.run_of(name) == id and draft.times_placed(name) > 0 and not draft.puts(name, id) {
      any move in moves { move.name == name }
    }
  } by {
    count_range(placements, it => it.name == name)
  }

  for at, move in moves {
    invariant differ_only_in_runs(roster, old roster)
    invariant every i in 0..at { roster.run_of(moves[i].name) is none }
    invariant every name: Name {
      roster.run_of(name) == (old roster).run_of(name) or any other in moves { other.name == name }
    }

    roster.unseat(move.name)
  }

  for at, move in moves {
    invariant differ_only_in_runs(roster, old roster)
    invariant every i in 0..at { roster.run_of(moves[i].name) == moves[i].run }
    invariant if is_valid {
      every i in at..moves.size { roster.run_of(moves[i].name) is none }
    }

    invariant every name: Name {
      roster.run_of(name) == (old roster).run_of(name) or any other in moves { other.name == name }
    }

    invariant has_nobody_misplaced(roster, draft)

    prove if is_valid {
      roster.delegates.get(move.name) is some(delegate)
        and roster.would_fit(delegate.needs, move.run)
    } by {
      has_space(roster, old roster, draft, move.name, move.run)
    }

    if not roster.seat(move.name, move.run) { reject_plan("overfilled a run") }
  }
}

spec fn has_nobody_misplaced(roster: Roster, draft: Draft) -> Bool {
  every name: Name, id: RunId {
    if roster.run_of(name) == id and draft.times_placed(name) > 0 { draft.puts(name, id) }
  }
}

proof fn counted_once(placements: [planner.Placement]) {
  require every name: Name { placements.count(it => it.name == name) <= 1 }
  claim placements.all_distinct(it => it.name)
}

// The roster's run holds only some of the draft's, so it has space for each of the rest.
proof fn has_space(roster: Roster, was: Roster, draft: Draft, name: Name, id: RunId) {
  require can_adopt(was, draft), differ_only_in_runs(roster, was)
  require has_nobody_misplaced(roster, draft), draft.puts(name, id), roster.run_of(name) is none
  require every other: Name {
    draft.times_placed(other) > 0 or roster.run_of(other) == was.run_of(other)
  }

  claim roster.delegates.get(name) is some(delegate) and roster.would_fit(delegate.needs, id)

  if draft.routes.first_where(it => it.van == id.van) is some(route)
      and route.runs.first_where(it => it.number == id.number) is some(run) {
    prove every other: Name {
      if draft.puts(other, id) {
        any rider in run.riders { rider.name == other }
      }
    }

    prove knows_riders(was, run.riders, id)
    prove every other, delegate in roster.delegates {
      if delegate.run == id { draft.puts(other, id) }
    }

    if run.riders.find_where(it => it.name == name) is some(at) {
      carries_no_more(roster.delegates.entry_list(), run.riders.without(at), id)
    }
  }
}

proof fn carries_no_more(entries: [MapEntry<Name, Delegate>], riders: [Rider], id: RunId) {
  require entries.all_distinct(entry => entry.key)
  require every entry in entries {
    if entry.value.run == id {
      any rider in riders { rider.name == entry.key and rider.needs == entry.value.needs }
    }
  }

  decreases entries.size

  spec delegates = entries.map(entry => entry.value)
  claim roster.seats_taken(delegates, id) <= riders.count(rider => not rider.needs.uses_wheelchair)
  claim roster.wheelchairs_carried(delegates, id)
    <= riders.count(rider => rider.needs.uses_wheelchair)
  claim roster.bags_carried(delegates, id) <= riders.sum(rider => rider.needs.bags)

  if entries.last() is some(last) {
    if last.value.run == id
        and riders.find_where(it => it.name == last.key and it.needs == last.value.needs)
          is some(at) {
      carries_no_more(entries[..entries.size - 1], riders.without(at), id)
    } else {
      carries_no_more(entries[..entries.size - 1], riders, id)
    }
  }
}
