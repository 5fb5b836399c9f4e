// Moves the tower between the grid and the generator, breaking one connection before it makes the
// other. A generator that's connected to the grid would be wrecked when the grid came back, and
// could kill someone who's mending the line.
import ./units { Uptime }

pub type Source = grid | generator
pub type Position = open | closed

// What each switch's own contact reports. It's none if the position isn't known.
pub data Switches { grid: Position? = none, generator: Position? = none }

fn Switches.are_both_closed(self) -> Bool { @generator == :closed and @grid == :closed }

// Says whether a running generator could feed the grid's line.
pub fn Switches.may_backfeed(self) -> Bool { @generator == :closed and @grid != :open }

// Times how long both switches have read closed without a break.
pub data Overlap { since: Uptime? = none }

pub fn Overlap.observe(edit self, seen: Switches, now: Uptime) {
  @since = if seen.are_both_closed() { @since else now } else { none }
}

// A shorter overlap may be only a slow switch or a false contact.
const overlap_limit = 5s

pub fn Overlap.is_too_long(self, now: Uptime) -> Bool {
  @since is some(since) and now - since >= overlap_limit
}

// How long a switch has to be released and report open before it counts as confirmed. It's longer
// than a reading may be old, so no reading from before the release can confirm anything.
pub const settle_time = 6s

pub type Transfer {
  // The switch that's told to close. There's room for only one.
  pub readonly connected: Source?,
  pub readonly grid_open_since: Uptime? = none,
  pub readonly generator_open_since: Uptime? = none,
}

// Takes over the switches as they stand, so that a restart doesn't interrupt the supply. A grid
// switch whose relay was left on stays chosen, even if it can't be read or has dropped out.
pub fn Transfer.resume(seen: Switches, was_left_on_grid: Bool = false) -> Transfer {
  claim if result.connected == :generator { seen.generator == :closed and seen.grid == :open }
  claim if result.connected == :grid {
    (seen.grid == :closed or was_left_on_grid) and seen.generator != :closed
  }

  claim result.grid_open_since is none and result.generator_open_since is none

  if seen.generator == :closed {
    Transfer { connected: if seen.grid == :open { :generator } else { none } }
  } else {
    Transfer { connected: if seen.grid == :closed or was_left_on_grid { :grid } else { none } }
  }
}

pub fn Transfer.step(edit self, wanted: Source, seen: Switches, now: Uptime) {
  // The generator is connected, and stays connected, only while the grid switch reports open.
  claim if @connected == :generator { seen.grid == :open and old @connected != :grid }
  claim if @connected == :grid { seen.generator != :closed and old @connected != :generator }

  // A new connection waits until the other switch has been open for the whole settle time.
  claim if @connected == :generator and old @connected is none {
    @grid_open_since is some(since) and now - since >= settle_time
  }

  claim if @connected == :grid and old @connected is none {
    @generator_open_since is some(since) and now - since >= settle_time
  }

  // That time starts again unless the switch is both released and seen to be open.
  claim if @grid_open_since is some(since) {
    seen.grid == :open and old @connected != :grid and since == (old @grid_open_since else now)
  }

  claim if @generator_open_since is some(since) {
    seen.generator == :open
      and old @connected != :generator
      and since == (old @generator_open_since else now)
  }

  is_grid_open = seen.grid == :open and @connected != :grid
  @grid_open_since = if is_grid_open { @grid_open_since else now } else { none }
  is_generator_open = seen.generator == :open and @connected != :generator
  @generator_open_since = if is_generator_open { @generator_open_since else now } else { none }

  // Only the generator's contact can confirm the way back, so the grid isn't left without it.
  if @connected == :grid and seen.generator is none { return }

  is_allowed = if @connected is some(source) {
    source == wanted and may_stay(source, seen)
  } else {
    @may_connect(wanted, now)
  }

  @connected = if is_allowed { wanted } else { none }
}

fn Transfer.may_connect(self, source: Source, now: Uptime) -> Bool {
  other_open_since = match source {
    :grid => @generator_open_since
    :generator => @grid_open_since
  }

  other_open_since is some(since) and now - since >= settle_time
}

// A failed contact on the generator's switch isn't worth losing a working grid for.
fn may_stay(source: Source, seen: Switches) -> Bool {
  match source {
    :grid => seen.generator != :closed
    :generator => seen.grid == :open
  }
}
