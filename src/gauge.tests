test "a splash doesn't move the level, and a lasting change does" {
  var gauge = for_fuel(0s)
  for second in 0..30 {
    gauge.observe(if second % 5 == 0 { 20 } else { 200 }, 1s * second)
    expect gauge.settled_level() == if second < 15 { none } else { 200 }
  }

  for second in 30..50 { gauge.observe(150, 1s * second) }
  expect gauge.level() == 150
}

test "a gauge that has been silent for 30 seconds has no level" {
  var gauge = for_fuel(0s)
  gauge.observe(200, 0s)
  gauge.observe(none, 29s)
  expect gauge.level() == 200
  gauge.observe(none, 30s)
  expect gauge.level() is none
}

test "the level is the middle one of the last 30 seconds' worth of readings" (
  readings: List<Level?>,
) {
  var gauge = for_fuel(0s)
  for at, reading in readings { gauge.observe(reading, 5s * at) }
  recent = readings.filter_map(reading => reading).last_items(6)
  expect (gauge.level() is none) == readings.last_items(6).all(reading => reading is none)
  level = gauge.level() else return
  expect recent.count(other => other < level) <= recent.size / 2
  expect recent.count(other => other <= level) > recent.size / 2
}

type Spell = Int where 0 <= it <= 40  // seconds
type Splash = Int where 1 <= it <= 5

test "a few seconds of nonsense never move the level, whatever silences are around them" (
  before: List<(Bool, Spell)>,
  nonsense: Level,
  splash: Splash,
  after: List<(Bool, Spell)>,
) {
  var readings = List<Level?>()
  readings.grow_by(30, 200)
  for (is_read, seconds) in before {
    readings.grow_by(seconds, if is_read { 200 } else { none })
  }

  readings.grow_by(splash, nonsense)
  for (is_read, seconds) in after {
    readings.grow_by(seconds, if is_read { 200 } else { none })
  }

  var gauge = for_fuel(0s), unbroken = 0
  for second, reading in readings {
    gauge.observe(reading, 1s * second)
    unbroken = if reading is none { 0 } else { unbroken + 1 }
    expect if gauge.level() is some(level) { level == 200 } else { unbroken == 0 }
    expect if gauge.settled_level() is some(level) { level == 200 } else { unbroken <= 15 }
  }
}

test "a battery's level from before a long silence counts only if it's read again" {
  (before, after) = each((5, 60), (95, 60), (60, 60))
  var gauge = for_battery(0s)
  for second in 0..100 {
    gauge.observe(if second < 30 { before } else { none }, 1s * second)
  }

  for second in 100..109 {
    gauge.observe(after, 1s * second)
    expect gauge.live_level() == if before == after { after } else { none }
  }

  for second in 109..111 { gauge.observe(after, 1s * second) }
  expect gauge.live_level() == after
}
