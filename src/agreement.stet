// The terms on which the operators share their fares.

import json { Json }
import ./ids { Id }
import ./money { Amount }
import ./sharing { Percent }

// What the report calls the reserve and the city. No operator may have either name.
pub const reserve_name = "(reserve)"
pub const city_name = "(city)"

pub type Minutes = u32
pub type Seconds = u32

pub data Operator {
  name: Id,
  minimum: Amount = 0,  // What it's guaranteed in one settlement.
  advance: Amount = 0,  // What the reserve has already paid it since the last settlement.
}

// Each period has to begin where the last one ended, and an end such as 23:59:59 would leave a gap.
pub type QuarterHour = Moment
  where it.micros() % 15m.micros() == 0, "has to be exactly on a quarter of an hour, in UTC"

// From `from`, up to but not including `until`.
pub data Period { from: QuarterHour, until: QuarterHour }
  where from < until, "until has to be later than from"

pub data Agreement {
  period: Period? = none,  // With none, everything that's supplied is settled.
  operators: List<Operator>,
  opening_reserve: Amount,    // The last closing balance, from before any advance.
  boarding_percent: Percent,  // This much of a fare goes by boardings, and the rest by distance.
  transfer_minutes: Minutes,  // How long after a journey's first boarding a rider may transfer.
  max_transfers: Size,
  max_ride_minutes: Minutes,  // An exit that comes later than this doesn't end the ride.
  repeat_seconds: Seconds,    // A tap that's made again within this time counts once.
  subsidy_limit: Amount = 0,  // The most that the city pays for discounts in this settlement.
}

pub Agreement is Json

pub fn Agreement.transfer_window(self) -> Duration { 1m * @transfer_minutes }
pub fn Agreement.max_ride(self) -> Duration { 1m * @max_ride_minutes }
pub fn Agreement.repeat_window(self) -> Duration { 1s * @repeat_seconds }

// The reserve can't have advanced more than it had.
pub fn Agreement.covers_advances(self) -> Bool {
  claim result == (@operators.sum(operator => operator.advance.units) <= @opening_reserve.units)

  @operators.sum(operator => i128(operator.advance.units)) <= @opening_reserve.units
}

// A journey is settled in the period in which it begins.
pub fn Agreement.settles_journey(self, start: Moment) -> Bool {
  period = @period else return true
  period.from <= start < period.until
}

// A pass is settled in the period in which it's last valid, since only then are all its rides
// known.
pub fn Agreement.settles_pass(self, valid_until: Moment) -> Bool {
  period = @period else return true
  period.from < valid_until <= period.until
}

// If one period is meant to follow another, no slip of seconds or minutes in where they meet can
// lose a journey or a pass, or settle it twice.
pub proof fn near_periods_settle_everything_once(one: Agreement, next: Agreement, at: Moment) {
  claim if one.period is some(a) and next.period is some(b) and -15m < b.from - a.until < 15m {
    (if a.from <= at < b.until { one.settles_journey(at) != next.settles_journey(at) })
      and (if a.from < at <= b.until { one.settles_pass(at) != next.settles_pass(at) })
  }
}
