// Drains the batteries, and switches off each radio that goes flat.
part of neighborhood

// Moves the clock on. The drops are in order of time, and then of homes.
pub fn Neighborhood.listen_until(edit self, time: Duration) -> List<Drop> {
  require time >= @now
  claim @time() == time.micros() and @home_count() == old @home_count()
  claim every home in 0..@home_count() { @has_spent(old self, home, @time() - old @time()) }
  claim every drop in result { drop.time <= time }

  // Running low changes nothing in the network.
  claim result.any(drop => drop.level == :flat) or identical(@network, old @network)

  var drops = List<Drop>()
  if time >= @calm_until {
    @calm_until = end_of_time
    for home, supply in @supplies {
      invariant every other, each_supply in @supplies {
        @network.power(other) == each_supply.power_at(if other < home { time } else { @now })
      }

      invariant drops.any(drop => drop.level == :flat) or identical(@network, old @network)

      left = supply.draining_at(@now) else continue
      for (level, drain) in levels_ahead(left, @low_at) {
        if drain <= time - @now { drops.push(Drop { time: @now + drain, home, level }) }
      }

      @network.set_power(home, supply.power_at(time))
      @calm_until = min(@calm_until, next_drop(supply, time, @low_at))
    }

    drops.sort_by(drop => drop.time)
  }

  @now = time
  drops
}

// Takes the charge for a transmission that has been finished.
pub fn Neighborhood.pay_to_transmit(edit self, home: Id, bytes: Size) -> List<Drop> {
  claim @time() == old @time() and @home_count() == old @home_count()
  claim every other in 0..@home_count() {
    @has_spent(old self, other, if other == home { drain_of(bytes) } else { 0 })
  }

  claim every drop in result { drop.time == @now }
  claim result.any(drop => drop.level == :flat) or identical(@network, old @network)

  left = @supplies[home].draining_at(@now) else return []
  @put(home, @supplies[home].after_transmitting(bytes, @now))
  levels_ahead(left, @low_at)
    .filter(((_, drain)) => drain <= cost_of(bytes))
    .map(((level, _)) => Drop { time: @now, home, level })
}

// Takes the charge for a message that has finished spreading. The drops are in order of homes.
pub fn Neighborhood.pay_for_message(
  edit self,
  sender: Id,
  repeats: [Repeat],
  text: Str,
) -> List<Drop> {
  claim @time() == old @time() and @home_count() == old @home_count()
  claim every home in 0..@home_count() {
    @has_spent(old self, home, share_of(home, sender, repeats, text))
  }

  claim result.any(drop => drop.level == :flat) or identical(@network, old @network)

  var drops = List<Drop>()
  transmitters = ([sender] + repeats.map(repeat => repeat.repeater)).sorted()
  for at, home in transmitters {
    invariant every other in 0..@home_count() {
      @has_spent(
        old self,
        other,
        transmitters[..at].count(done => done == other) * drain_of(12 + text.size),
      )
    }

    drops.append(@pay_to_transmit(home, airtime.message_bytes(text)))
  }

  drops
}

// Moves the clock on by up to `limit` rounds, in each of which every home transmits its `bytes`. It
// stops before any round that would drop a battery, and returns how many it took.
pub fn Neighborhood.skip_rounds(edit self, limit: Size, interval: Duration, bytes: [Size]) -> Int {
  require interval > 0s and bytes.size == @supplies.size
  proved require @time() + limit * interval.micros() <= end_of_time.micros()
  claim 0 <= result <= limit and @time() == old @time() + result * interval.micros()
  claim @home_count() == old @home_count()
  claim every home in 0..@home_count() {
    @has_spent(old self, home, result * (interval.micros() + drain_of(bytes[home])))
  }

  // No battery has run low or gone flat.
  claim every home in 0..@home_count() {
    @runs_on(home, 0, 0) == (old self).runs_on(home, 0, 0)
      and @is_low(home) == (old self).is_low(home)
  }

  var rounds = limit
  for home, supply in @supplies {
    invariant every done in 0..home {
      if @supplies[done].draining_at(@now) is some(left) {
        rounds * (interval.micros() + drain_of(bytes[done])) < drain_to_drop(left, @low_at).micros()
      }
    }

    left = supply.draining_at(@now) else continue
    rounds = min(rounds, (drain_to_drop(left, @low_at) - 1us) / (interval + cost_of(bytes[home])))
  }

  @now += rounds * interval
  for home, edit supply in @supplies {
    supply = supply.after_transmitting(rounds * bytes[home], @now)
  }

  @calm_until = @now
  rounds
}

// When listening would next take the battery low or flat, or the end of time if it never would.
fn next_drop(supply: Supply, now: Duration, low_at: LowMark) -> Duration {
  left = supply.draining_at(now) else return end_of_time
  now + drain_to_drop(left, low_at)
}

fn drain_to_drop(left: Duration, low_at: LowMark) -> Duration {
  if left > low_at { left - low_at } else { left }
}
