// Repairs the plan after a command, and marks the transfers that this makes.
part of board

// How things stood before a change, which is what a repair tries to keep.
data Baseline {
  roster: Roster,
  standings: Standings = Map(),
  reported: Set<Name> = Set(),  // Whom the change is about, if it's a DELAY, a REBOOK or a BAGS.
  is_pinned: Bool = false,      // Whether everyone who has a run has to keep it.
}

// Has a repair help everyone who is late on these vans, even if they were late already.
fn Baseline.excuse_nobody_on(edit self, vans: [Name]) {
  claim identical(self, Baseline { ..old self, standings: @standings })
  claim if vans.is_empty() { identical(self, old self) }

  for name, delegate in @roster.delegates {
    if delegate.van() is some(van)
        and vans.has(van)
        and edit @standings.get(name) is some(standing) {
      standing.minutes_late = 0
    }
  }
}

fn Board.baseline(self, now: Moment) -> Baseline {
  claim identical(result.roster, @roster) and result.reported.is_empty() and not result.is_pinned
  claim if @is_sound() { @hurts_nobody(result.standings, now) }
  claim if @is_sound() {
    every name, it in result.standings { it.minutes_late == @minutes_late(name, none, now) }
  }

  draft = @draft(@roster, now) else return Baseline { roster: @roster }
  standings = draft.standings()
  prove if @is_sound() { @can_repair(@roster) }
  prove if @is_sound() {
    every name, standing in standings { standing.minutes_late == @minutes_late(name, none, now) }
  }

  prove every name, delegate in @roster.delegates {
    if @is_sound() and delegate.run is some(run) and @is_coming(run) { standings.has(name) }
  }

  Baseline { roster: @roster, standings }
}

// Whether anyone is now past the waiting limit who wasn't, or is further past it.
fn Board.has_hurt_anyone(self, before: Standings, now: Moment) -> Bool {
  claim if @is_sound() and @hurts_nobody(before, now) { not result }

  @baseline(now).standings
    .any((name, it) => it.minutes_late > (before.get(name)?.minutes_late else 0))
}

// By the time that a van is reported to have left or come back late, the clock has already made its
// passengers late. So none of that is excused, or no repair would ever be made for them.
fn Board.baseline_for_van(self, van: Name, now: Moment) -> Baseline {
  claim identical(result.roster, @roster)

  var before = @baseline(now)
  before.excuse_nobody_on([van])
  before
}

// A minute on the clock can put a run after its van's time off, and so hours late. That's no excuse
// once a report about these delegates has been entered, if it leaves one of them late on such a
// van.
fn Board.help_reported(self, edit before: Baseline, names: Set<Name>, now: Moment) {
  claim identical(before.roster, old before.roster) and identical(before.reported, names)
  claim before.is_pinned == old before.is_pinned
  claim if @is_sound() and @has_none_late_with_time_off(names, now) {
    identical(before.standings, old before.standings)
  }

  before.reported = names
  draft = @draft(@roster, now) else return
  late_routes = draft.routes.filter(route => not route.late_with_time_off(names).is_empty())
  before.excuse_nobody_on(late_routes.map(route => route.van))
}

fn Board.repair(edit self, before: Baseline, now: Moment) {
  claim if succeeds and old @is_planned { @marks_transfers_since(before.roster) }
  claim if not old @is_planned { identical(self, old self) }
  claim if (old self).can_repair(before.roster) { seating.reject_plan never called }
  claim if (old self).can_repair(before.roster) {
    succeeds and @is_sound() and @keeps_runs(before.roster) and @respects_time_off()
  }

  claim seating.differ_only_in_runs(@roster, old @roster)
  claim @has_same_vans(old self)
  claim if (old self).needs_no_repair(before, now) {
    identical(@roster, old @roster) and identical(@transfers, old @transfers)
  }

  spec keeps_places = before.is_pinned
    and (old self).can_repair(before.roster)
    and (old self).has_same_runs(before.roster)
  claim if keeps_places {
    @has_moved_nobody(before.roster) and identical(@transfers, old @transfers)
  }

  var draft = @draft(before.roster, now) else return
  prove if @needs_no_repair(before, now) {
    draft.needs_no_repair(before.standings, before.reported)
  }

  spec first = draft
  if before.is_pinned { draft.pin() }
  draft.repair(before.standings, before.reported)
  prove if @is_consistent() and @is_drafted_as(first, before.roster) {
    @is_drafted_as(draft, before.roster)
  } by {
    still_drafted(self, first, draft, before.roster)
  }

  prove if @can_repair(before.roster) { @can_adopt(draft) } by {
    adoptable(self, draft, before.roster)
  }

  prove if @can_repair(before.roster) {
    every route in draft.routes { @confirms_boardings(route) }
  } by {
    drafted_boardings(self, draft, before.roster)
  }

  prove if keeps_places { respects_runs(draft, before.roster) } by {
    drafted_in_place(self, draft, before.roster)
  }

  @adopt(draft)
  prove if (old self).can_repair(before.roster) { @keeps_runs(before.roster) } by {
    kept_runs(self, old self, draft, before.roster)
  }

  @mark_transfers(before.roster)
}

fn Board.mark_transfers(edit self, seen: Roster) {
  claim @marks_transfers_since(seen)
  claim if @has_moved_nobody(seen) { identical(@transfers, old @transfers) }
  claim if (old self).keeps_runs(seen) { seating.reject_plan never called }

  for name, delegate in @roster.delegates {
    from = seen.delegates.get(name)?.run?.van else continue
    to = delegate.van() else seating.reject_plan("left someone without a run")
    if from != to { @transfers.record(name, from, to) }
  }
}
