// When each of a driver's commands is refused, and why, stated apart from the code that refuses it.
// The commands claim to agree with these, and privacy.stet builds on that. None of this runs.
part of board

pub spec fn boarding_refusal(
  delegate: Delegate,
  run: RunId,
  schedule: Schedule?,
  day: Day?,
  now: Moment,
) -> Rejection? {
  if delegate.has_boarded and delegate.run == run { return none }
  if day_refusal(day, now) is some(reason) { return reason }
  if delegate.has_boarded { return :boarded }
  if delegate.run != run { return :wrong_run }
  runs = schedule else return :not_next
  if runs.coming.first()?.number != run.number { return :not_next }
  is_off = day is some(today)
    and any period in runs.time_off.periods { period.from <= today.time_at(now) < period.until }
  if is_off { return :off }
  if is_current(day, now) { none } else { :over }
}

pub spec fn departure_refusal(
  is_anyone_aboard: Bool,
  run: RunId,
  schedule: Schedule?,
  day: Day?,
  now: Moment,
) -> Rejection? {
  runs = schedule else return :missing
  if runs.departed.any(it => it.number == run.number) { return none }
  if runs.coming.first()?.number != run.number { return :not_next }
  if day_refusal(day, now) is some(reason) { return reason }
  if is_anyone_aboard { none } else { :empty }
}

spec fn day_refusal(day: Day?, now: Moment) -> Rejection? {
  midnight = day?.midnight else return :no_day
  if now < midnight { :early } else { none }
}

// It's from 00:00 to just before 72:00 on the board's clock.
pub spec fn is_current(day: Day?, now: Moment) -> Bool {
  day is some(it) and it.midnight <= now and now - it.midnight < 72h
}

pub spec fn off_refusal(schedule: Schedule?, period: Period) -> Rejection? {
  periods = schedule?.time_off.periods else return :missing
  if periods.size < 10 or periods.any(it => it.from == period.from) { none } else { :full }
}

pub spec fn on_refusal(schedule: Schedule?, from: Time) -> Rejection? {
  periods = schedule?.time_off.periods else return :missing
  if periods.any(it => it.from == from) { none } else { :missing }
}
