// Reconciles the engine's hours with the fuel that leaves the tank.
part audit

import json { Json }
import time
import ./config { Fuel }
import ./units { Level, Litres }

pub type RunTime = time.Seconds where it >= 0s

// What has happened since the last reconciliation. `lost` is the part of `used` that was flagged.
pub data Account {
  since: Moment,
  run_time: RunTime = 0s,
  used: Litres = 0,
  added: Litres = 0,
  lost: Litres = 0,
}

pub type Finding = loss(Litres) | refill(Litres)

// A level that was in order, and how long the engine has run since then. It moves on only when the
// level is in order again. So a slow siphon adds up until it's flagged, and an engine that burns
// less than it may builds up no credit for a thief to hide in.
data Baseline { level: Level, run_time: RunTime = 0s }

// A delivery that may still be going on.
data Fill { litres: Litres, last_rise: Moment }

const fill_pause = 5m

pub type Books {
  pub readonly account: Account,
  pub readonly total_run_time: RunTime = 0s,
  pub readonly total_lost: Litres = 0,
  pub readonly level: Level? = none,  // as far as the accounts have followed it
  baseline: Baseline? = none,
  fill: Fill? = none,
}

pub Books is Json { is_saved = true }

pub fn Books.new(today: Moment) -> Books { Books { account: Account { since: today } } }

// Returns what the engine should burn in this time.
pub fn expected_burn(run_time: RunTime, fuel: Fuel) -> Litres {
  Litres.units(fuel.litres_per_hour.units * run_time.seconds() / 3600)
}

// The claims scale amounts up so far that nothing is rounded.
spec fn scaled(litres: Litres) -> Int { litres.units * 3_600_000_000 * 100 }

spec fn may_burn(run_time: Duration, fuel: Fuel) -> Int {
  fuel.litres_per_hour.units * (100 + fuel.burn_tolerance_percent) * run_time.micros()
}

spec fn Baseline.shortfall(self, level: Level, fuel: Fuel) -> Int {
  scaled(@level) - scaled(level) - may_burn(@run_time, fuel)
}

const burn_scale = 100 * 3_600_000_000  // 100%, times the microseconds in an hour

// Returns the most that running for this time can explain.
fn allowed_burn(run_time: RunTime, fuel: Fuel) -> Litres {
  claim result >= 0
  claim if run_time == 0s { result == 0 }
  claim scaled(result) <= may_burn(run_time, fuel) < scaled(result) + scaled(0.001)

  // It's rounded just once, or a burn at the very limit could be flagged.
  rate = fuel.litres_per_hour.units * (100 + fuel.burn_tolerance_percent)
  Litres.units(Int(i128(rate) * run_time.micros() / burn_scale))
}

pub fn Books.add_run_time(edit self, run_time: RunTime) {
  @account.run_time += run_time
  @total_run_time += run_time
  if edit @baseline is some(baseline) { baseline.run_time += run_time }
}

pub fn Books.observe(edit self, level: Level, today: Moment, fuel: Fuel) -> List<Finding> {
  // A loss is reported, and the baseline moves, by how far the level is below what may be burned.
  claim if old @baseline is some(baseline) {
    shortfall = baseline.shortfall(level, fuel)
    if result.last() is some(:loss(lost)) {
      scaled(lost) >= shortfall > scaled(fuel.gauge_tolerance_litres)
        and @baseline == Baseline { level }
    } else {
      shortfall <= scaled(fuel.gauge_tolerance_litres)
        and @baseline == if shortfall > 0 { baseline } else { Baseline { level } }
    }
  } else {
    result.last() is not some(:loss(_)) and @baseline == Baseline { level }
  }

  // Only the last finding can be a loss.
  claim every at in 0..result.size - 1 { result[at] is :refill(_) }

  var findings = List<Finding>()
  if @follow_level(level, today, fuel) is some(litres) { findings.push(:refill(litres)) }
  if @find_loss(level, fuel) is some(litres) { findings.push(:loss(litres)) }
  findings
}

// Books each change in the level as fuel used or added. Returns a delivery's size once it's over.
fn Books.follow_level(edit self, level: Level, today: Moment, fuel: Fuel) -> Litres? {
  // The account balances.
  claim if old @level is some(before) and @level is some(after) {
    after - before == (@account.added - old @account.added) - (@account.used - old @account.used)
  }

  before = @level else level
  rise = level - before
  if rise > fuel.gauge_tolerance_litres and @fill is none {
    @fill = Fill { litres: 0, last_rise: today }
  }

  // During a delivery every rise is fuel, and a dip is the gauge. At other times it's the reverse.
  if edit @fill is some(fill) {
    if rise > 0 {
      fill = Fill { litres: fill.litres + rise, last_rise: today }
      @account.added += rise
      @level = level
    }

    if (today - fill.last_rise).abs() >= fill_pause { return @fill.take()?.litres }
  } else if rise <= 0 {
    @account.used -= rise
    @level = level
  }

  none
}

fn Books.find_loss(edit self, level: Level, fuel: Fuel) -> Litres? {
  // A fall is flagged exactly when it's more than the engine and the gauge can explain together.
  claim if old @baseline is some(baseline) {
    (result is not none)
      == (baseline.level - level
        > allowed_burn(baseline.run_time, fuel) + fuel.gauge_tolerance_litres)
  }

  // Nobody is blamed for more than has left the tank, or twice for the same fuel.
  claim if result is some(lost) {
    old @baseline is some(baseline)
      and 0 < lost <= baseline.level - level
      and @baseline == Baseline { level }
  }

  // A shortfall that's too small to flag isn't forgotten.
  claim if result is none and old @baseline is some(baseline) {
    @baseline == baseline or baseline.level - level <= allowed_burn(baseline.run_time, fuel)
  }

  baseline = @baseline else Baseline { level }
  missing = baseline.level - level - allowed_burn(baseline.run_time, fuel)
  if 0 < missing <= fuel.gauge_tolerance_litres { return none }
  @baseline = Baseline { level }
  if missing <= 0 { return none }
  @account.lost += missing
  @total_lost += missing
  missing
}

// Returns the finished account, and opens the next.
pub fn Books.close_account(edit self, today: Moment) -> Account {
  // Nothing that finds a loss is forgotten.
  claim self == Books { ..old self, account: @account }

  replace(edit @account, Account { since: today })
}
