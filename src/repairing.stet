// Repairs the plan after a command, and marks the transfers that this makes.
part of board

// Whom a repair helps, besides giving a run to whoever has none. Someone is *hurt* if they're past
// the waiting limit, and further past it than they were `before` the command.
type Help =
  | nobody
  | hurt(before: Standings)
  | hurt_and_displaced(before: Standings, displaced: List<Name>)
  | hurt_and_late_on(before: Standings, van: Name)
  | hurt_and_reported(before: Standings, report: Report)
  | everyone_late

// Who may be moved for their sake. Nobody who has boarded ever is.
type Movable = anyone_waiting | only_the_unplaced

// Whom a DELAY, a REBOOK or a BAGS is about, and the vans with time off that it leaves one of them
// late on. A minute on the clock can put a run after its van's time off, and so hours late, which
// is why everyone who is late on those vans is helped.
data Report { names: Set<Name>, vans: List<Name> }

// Call this once their new times have been entered.
fn Board.report_about(self, names: Set<Name>, now: Moment) -> Report {
  claim identical(result.names, names)
  claim if @is_sound() and @has_none_late_with_time_off(names, now) { result.vans.is_empty() }

  draft = @draft(@roster, now) else return Report { names, vans: [] }
  routes = draft.routes.filter(route => not route.late_with_time_off(names).is_empty())
  Report { names, vans: routes.map(route => route.van) }
}

// Returns how everyone who is on a coming run stands.
fn Board.standings(self, now: Moment) -> Standings {
  claim if @is_sound() { @stands_as(result, now) }

  draft = @draft(@roster, now) else return Map()
  standings = draft.standings()
  prove if @is_sound() { @can_repair(@roster) }
  prove if @is_sound() {
    every name, standing in standings { standing.minutes_late == @minutes_late(name, none, now) }
  }

  prove every name, delegate in @roster.delegates {
    if @is_sound() and delegate.run is some(run) and @is_coming(run) { standings.has(name) }
  }

  standings
}

fn Board.has_hurt_anyone(self, before: Standings, now: Moment) -> Bool {
  claim if @is_sound() and @hurts_nobody(before, now) { not result }

  @standings(now).any((name, it) => it.minutes_late > (before.get(name)?.minutes_late else 0))
}

// Returns how late each person may stay, since the planner helps whoever is later than that.
fn Help.excuses(take self, seen: Roster, draft: Draft) -> Standings {
  claim if self is :hurt(before) { identical(result, before) }
  claim if self is :hurt_and_reported(before, report) and report.vans.is_empty() {
    identical(result, before)
  }

  match take self {
    :nobody => draft.standings()
    :hurt(before) => before
    :hurt_and_displaced(before, displaced) => excusing_none_of(before, displaced)
    :hurt_and_late_on(before, van) => excusing_none_of(before, passengers_of(seen, [van]))
    :hurt_and_reported(before, report) => excusing_none_of(before, passengers_of(seen, report.vans))
    :everyone_late => Map()
  }
}

fn excusing_none_of(take standings: Standings, names: [Name]) -> Standings {
  claim if names.is_empty() { identical(result, old standings) }

  for name in names {
    if edit standings.get(name) is some(standing) { standing.minutes_late = 0 }
  }

  standings
}

fn passengers_of(roster: Roster, vans: [Name]) -> List<Name> {
  claim if vans.is_empty() { result.is_empty() }

  roster.delegates.filter_map((name, it) => {
    if it.van() is some(van) and vans.has(van) { name } else { none }
  })
}

// `seen` is the roster as the drivers saw it before the command.
fn Board.repair(edit self, seen: Roster, now: Moment, take helps: Help, moves: Movable) {
  claim if succeeds and old @is_planned { @marks_transfers_since(seen) }
  claim if not old @is_planned { identical(self, old self) }
  claim if (old self).can_repair(seen) { seating.reject_plan never called }
  claim if (old self).can_repair(seen) {
    succeeds and @is_sound() and @keeps_runs(seen) and @respects_time_off()
  }

  claim seating.differ_only_in_runs(@roster, old @roster)
  claim @has_same_vans(old self)
  spec is_needless = moves is :anyone_waiting and (old self).needs_no_repair(seen, old helps, now)
  claim if is_needless {
    identical(@roster, old @roster) and identical(@transfers, old @transfers)
  }

  spec keeps_places =
    moves is :only_the_unplaced and (old self).can_repair(seen) and (old self).has_same_runs(seen)
  claim if keeps_places {
    @has_moved_nobody(seen) and identical(@transfers, old @transfers)
  }

  var draft = @draft(seen, now) else return
  reported: Set<Name> = if helps is :hurt_and_reported(_, report) { report.names } else { Set() }
  excuses = helps.excuses(seen, draft)
  prove if is_needless { draft.needs_no_repair(excuses, reported) }

  spec first = draft
  if moves is :only_the_unplaced { draft.pin() }
  draft.repair(excuses, reported)
  prove if @is_consistent() and @is_drafted_as(first, seen) { @is_drafted_as(draft, seen) } by {
    still_drafted(self, first, draft, seen)
  }

  prove if @can_repair(seen) { @can_adopt(draft) } by { adoptable(self, draft, seen) }

  prove if @can_repair(seen) {
    every route in draft.routes { @confirms_boardings(route) }
  } by {
    drafted_boardings(self, draft, seen)
  }

  prove if keeps_places { respects_runs(draft, seen) } by { drafted_in_place(self, draft, seen) }

  @adopt(draft)
  prove if (old self).can_repair(seen) { @keeps_runs(seen) } by {
    kept_runs(self, old self, draft, seen)
  }

  @mark_transfers(seen)
}

fn Board.mark_transfers(edit self, seen: Roster) {
  claim @marks_transfers_since(seen)
  claim if @has_moved_nobody(seen) { identical(@transfers, old @transfers) }
  claim if (old self).keeps_runs(seen) { seating.reject_plan never called }

  for name, delegate in @roster.delegates {
    from = seen.delegates.get(name)?.run?.van else continue
    to = delegate.van() else seating.reject_plan("left someone without a run")
    if from != to { @transfers.record(name, from, to) }
  }
}
