// When a van is off the road, for a break, the end of a shift or a breakdown.
import server/store
import ./rejection { Rejection }
import ./terms { clock_text, Time }

const max_periods = 10

// It includes the minute `from`, but not `until`.
pub data Period { from: Time, until: Time } where from < until

pub fn Period.text(self) -> Text { "{clock_text(@from)}-{clock_text(@until)}" }

// A period is known by its `from`. Periods may overlap or touch, and are never merged.
pub type TimeOff { pub readonly periods: List<Period> = [] }
  // The earliest comes first.
  // allow(slow-guard): a van has only a few periods
  claim every later in 0..@periods.size {
    every earlier in 0..later { @periods[earlier].from < @periods[later].from }
  }

pub TimeOff is store.Row

pub fn TimeOff.new() -> TimeOff { TimeOff {} }

pub fn TimeOff.starting_at(self, from: Time) -> Period? {
  @periods.first_where(period => period.from == from)
}

pub fn TimeOff.includes(self, time: Time) -> Bool {
  @periods.any(period => period.from <= time < period.until)
}

// Adds a period, or replaces the one that has the same `from`.
pub fn TimeOff.put(edit self, period: Period) {
  at = @periods.find_where(other => other.from >= period.from) else @periods.size
  if @periods.get(at)?.from == period.from {
    @periods[at] = period
  } else {
    if @periods.size >= max_periods { fail Rejection.full }
    @periods.insert(at, period)
  }
}

pub fn TimeOff.remove(edit self, from: Time) {
  at = @periods.find_where(period => period.from == from) else fail Rejection.missing
  _ = @periods.remove(at)
}
