// When a van is off the road, for a break, the end of a shift or a breakdown.
import server/store
import ./rejection { Rejection }
import ./terms { clock_text, Minutes, Time }

const max_periods = 10

// It includes the minute `from`, but not `until`.
pub data Period { from: Time, until: Time } where from < until

pub fn Period.text(self) -> Text { "{clock_text(@from)}-{clock_text(@until)}" }

// A period is known by its `from`. Periods may overlap or touch, and are never merged.
pub type TimeOff { pub readonly periods: List<Period> = [] }
  // The earliest comes first.
  // allow(slow-guard): a van has only a few periods
  claim every later in 0..@periods.size {
    every earlier in 0..later { @periods[earlier].from < @periods[later].from }
  }

pub TimeOff is store.Row

pub fn TimeOff.new() -> TimeOff { TimeOff {} }

pub fn TimeOff.starting_at(self, from: Time) -> Period? {
  @periods.first_where(period => period.from == from)
}

pub fn TimeOff.includes(self, time: Time) -> Bool {
  @periods.any(period => period.from <= time < period.until)
}

pub fn TimeOff.has_period_between(self, earlier: Time, later: Time) -> Bool {
  @periods.any(period => earlier < period.from and period.until <= later)
}

// Adds a period, or replaces the one that has the same `from`.
pub fn TimeOff.put(edit self, period: Period) {
  spec is_refused = (old @periods).size >= 10
    and every it in old @periods { it.from != period.from }
  claim if is_refused { fails :full } else { succeeds }
  claim if succeeds {
    every it: Period {
      @periods.has(it) == (it == period or ((old @periods).has(it) and it.from != period.from))
    }
  }

  at = @periods.find_where(other => other.from >= period.from) else @periods.size
  if @periods.get(at)?.from == period.from {
    @periods[at] = period
  } else {
    if @periods.size >= max_periods { fail Rejection.full }
    @periods.insert(at, period)
  }
}

pub fn TimeOff.remove(edit self, from: Time) {
  claim if (old @periods).any(it => it.from == from) { succeeds } else { fails :missing }
  claim every it: Period {
    @periods.has(it) == ((old @periods).has(it) and it.from != from)
  }

  at = @periods.find_where(period => period.from == from) else fail Rejection.missing
  _ = @periods.remove(at)
}

// ## Keeping clear of it

// A trip may be back just as a period begins, and leave just as one ends.
pub spec fn is_clear_of(periods: [Period], leaves: Int, minutes: Int) -> Bool {
  every period in periods { leaves + minutes <= period.from or period.until <= leaves }
}

pub spec fn TimeOff.is_clear(self, leaves: Int, minutes: Int) -> Bool {
  is_clear_of(@periods, leaves, minutes)
}

// The first time from this one on that is clear, found by trying every minute.
pub spec fn first_clear_of(periods: [Period], time: Int, minutes: Int) -> Int {
  decreases periods.sum(period => period.until) - time
  claim result >= time and is_clear_of(periods, result, minutes)
  claim every other: Int {
    if other >= time and is_clear_of(periods, other, minutes) { result <= other }
  }

  if is_clear_of(periods, time, minutes) {
    time
  } else {
    first_clear_of(periods, time + 1, minutes)
  }
}

fn Period.clashes_with(self, leaves: Int, minutes: Minutes) -> Bool {
  leaves < @until and @from - minutes < leaves
}

// Returns the first time from this one on that has so many minutes clear of every period.
pub fn TimeOff.first_clear(self, time: Time, minutes: Minutes) -> Time {
  claim result == first_clear_of(@periods, time, minutes)

  var leaves = time
  for done, period in @periods {
    invariant time <= leaves <= first_clear_of(@periods, time, minutes)
    invariant every at in 0..done { not @periods[at].clashes_with(leaves, minutes) }

    if period.clashes_with(leaves, minutes) { leaves = period.until }
  }

  leaves
}

// Returns the last such time up to this one, which may be before the day begins.
pub fn TimeOff.last_clear(self, time: Int, minutes: Minutes) -> Int {
  claim result <= time and @is_clear(result, minutes)
  claim every other: Int {
    if other <= time and @is_clear(other, minutes) { other <= result }
  }

  var leaves = time
  for _, period in reverse @periods {
    if period.clashes_with(leaves, minutes) { leaves = period.from - minutes }
  }

  leaves
}
