test "a splash doesn't move the level, and a lasting change does" {
  var gauge = Gauge()
  for second in 0..30 {
    gauge.observe(if second % 5 == 0 { 20 } else { 200 }, 1s * second)
    expect gauge.settled_level() == if second < 15 { none } else { 200 }
  }

  for second in 30..50 { gauge.observe(150, 1s * second) }
  expect gauge.level() == 150
}

test "a gauge that has been silent for 30 seconds has no level" {
  var gauge = Gauge()
  gauge.observe(200, 0s)
  gauge.observe(none, 29s)
  expect gauge.level() == 200
  gauge.observe(none, 30s)
  expect gauge.level() is none
}

test "the level is the middle one of the last 30 seconds' readings" (readings: List<Level?>) {
  var gauge = Gauge()
  for at, reading in readings { gauge.observe(reading, 5s * at) }
  recent = readings.last_items(6).filter_map(reading => reading)
  expect (gauge.level() is none) == recent.is_empty()
  level = gauge.level() else return
  expect recent.count(other => other < level) <= recent.size / 2
  expect recent.count(other => other <= level) > recent.size / 2
}
