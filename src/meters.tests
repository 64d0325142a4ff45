// A plain version of the batteries. It drains each one at every step, so it shares neither the
// code's working out from the time nor its skipping of quiet rounds.
import ./model { World }
import ./radio { Power }
import ./repeaters { Id }
import ./scenario { Scenario }

// `words` is how the report should put it.
pub data Notice { time: Duration, home: Id, words: Text }

pub data Meters {
  low_at: Duration,
  settings: List<Power?>,
  left: List<Duration?>,
  ran_out_at: Map<Id, Duration> = Map(),
  now: Duration = 0s,
  notices: List<Notice> = [],  // those that haven't been looked for in the report
}

pub fn Meters.new(plan: Scenario, low_at: Duration) -> Meters {
  Meters {
    low_at,
    settings: plan.homes.map(home => home.power),
    left: plan.homes.map(home => home.charge),
  }
}

// What's left of the battery, if the radio is set to run on it.
fn Meters.in_use(self, home: Id) -> Duration? {
  if @settings[home] == :battery or @settings[home] == :unwilling { @left[home] } else { none }
}

// Has `world` show which radios are on, and which are low.
pub fn Meters.show(self, edit world: World) {
  for home in world.homes() {
    world.powers[home] = if @in_use(home) == 0s { none } else { @settings[home] }
  }

  world.low = world.homes().filter(home => @in_use(home) is some(left) and 0s < left <= @low_at)
}

pub fn Meters.set(edit self, home: Id, power: Power?) {
  @settings[home] = power
  if @in_use(home) == 0s {
    @notices.push(Notice { time: @now, home, words: "goes flat" })
  }
}

fn Meters.drain(edit self, home: Id, amount: Duration) {
  before = @in_use(home) else return
  after = max(before - amount, 0s)
  @left[home] = after
  if before > @low_at >= after {
    @notices.push(Notice { time: @now, home, words: "runs low" })
  }

  if before > 0s and after == 0s {
    @notices.push(Notice { time: @now, home, words: "goes flat" })
    @ran_out_at[home] = @now
  }
}

// Each step ends where some battery reaches the low mark or zero.
pub fn Meters.listen_until(edit self, time: Duration) {
  while @now < time {
    var step = time - @now
    for home in 0..@left.size {
      left = @in_use(home) else continue
      for to_mark in [left, left - @low_at] {
        if to_mark > 0s { step = min(step, to_mark) }
      }
    }

    @now += step
    for home in 0..@left.size { @drain(home, step) }
  }
}

pub fn Meters.transmit(edit self, homes: [Id], bytes: Int) {
  for home in 0..@left.size {
    if homes.has(home) { @drain(home, bytes * 1s) }
  }
}

// The batteries at the end of `plan`, with flooding and no greetings, and how many homes its
// messages reached in all.
pub fn after_flooding(plan: Scenario, low_at: Duration) -> (Meters, Int) {
  var meters = Meters.new(plan, low_at), world = World.new(plan.homes.size), total_reached = 0
  for change in plan.links { world.set_link(change.from, change.to, change.link) }
  for event in plan.events {
    meters.listen_until(event.time)
    meters.show(edit world)
    match event.action {
      :change(:set_power(home, power)) => meters.set(home, power)
      :change(:set_charge(home, charge)) => meters.left[home] = charge
      :change(:set_link(change)) => world.set_link(change.from, change.to, change.link)
      :send(sender, text) => if world.is_on(sender) {
        reached = world.joined_to(sender, (from, to) => world.hears(to, from)).keys()
        total_reached += reached.size
        meters.transmit(reached.filter(home => world.is_willing(home)) + [sender], 12 + text.size)
      }
      :wait => {}
    }
  }

  (meters, total_reached)
}
