// Drains every home's battery, and switches the network's radios on and off to match.
import ./airtime
import ./network { Network, Repeat }
import ./radio { Power }
import ./repeaters { Id }
import ./scenario { Change, Home }
import ./supply { Charge, Level, Lifetime, LowMark, Supply, cost_of, levels_ahead }

const end_of_time = 1us * (1 << 60)  // the longest Duration

// A battery has run low, or gone flat.
pub data Drop { time: Duration, home: Id, level: Level }

pub type Supplies {
  by_home: List<Supply>,
  low_at: LowMark,
  now: Duration = 0s,
  calm_until: Duration = 0s,  // Listening drops no battery before this, so none has to be visited.
}
  claim @now >= 0s and every supply in @by_home { 0s <= supply.as_of <= @now }
  claim every supply in @by_home { @calm_until <= next_drop(supply, @now, @low_at) }

pub spec fn Supplies.time(self) -> Int { @now.micros() }

pub spec fn Supplies.home_count(self) -> Int { @by_home.size }

spec fn Supplies.is_on_battery(self, home: Id) -> Bool {
  @by_home[home].setting == :battery or @by_home[home].setting == :unwilling
}

// Says that the radio is set to run on a battery, which has from `least` to `most` microseconds.
spec fn Supplies.runs_on(self, home: Id, least: Int, most: Int) -> Bool {
  @is_on_battery(home) and @charge(home) is some(charge) and least <= charge.micros() <= most
}

// Says that each radio is as it was set, except that a flat one is off.
pub spec fn Supplies.runs(self, net: Network) -> Bool {
  net.home_count() == @by_home.size and every home in 0..@by_home.size {
    net.power(home) == if @runs_on(home, 0, 0) { none } else { @by_home[home].setting }
  }
}

// Says that since `before`, a home that was on a battery has lost `micros`, or all that it had. Any
// other has kept its charge.
pub spec fn Supplies.has_lost(self, before: Supplies, home: Id, micros: Int) -> Bool {
  home < @by_home.size and @by_home.size == before.by_home.size and match before.charge(home) {
    some(had) => @charge(home) is some(has)
      and has.micros() == max(had.micros() - if before.is_on_battery(home) { micros } else { 0 }, 0)
    none => @charge(home) is none
  }
}

// Says that the home is set as it was, too.
pub spec fn Supplies.has_spent(self, before: Supplies, home: Id, micros: Int) -> Bool {
  @has_lost(before, home, micros) and @by_home[home].setting == before.by_home[home].setting
}

// What it takes to transmit, in microseconds.
pub spec fn drain_of(bytes: Int) -> Int { bytes * 1_000_000 }

// What a message takes from `home`, for each time that it transmitted it.
pub spec fn share_of(home: Id, sender: Id, repeats: [Repeat], text: Str) -> Int {
  copies = Int(home == sender) + repeats.count(repeat => repeat.repeater == home)
  copies * drain_of(12 + text.size)
}

pub fn Supplies.new(homes: [Home], low_at: LowMark) -> Supplies {
  claim result.time() == 0 and result.home_count() == homes.size

  by_home = homes.map(home => Supply {
    setting: home.power,
    charge: home.charge.map(left => Charge.left(left)),
    as_of: 0s,
  })

  Supplies { by_home, low_at }
}

// A network of the radios that these run, with no links.
pub fn Supplies.network(self) -> Network {
  claim @runs(result)

  var net = Network.new(@by_home.size)
  for home, supply in @by_home { net.set_power(home, supply.power_at(@now)) }
  net
}

// Returns none for a home that has never been given a charge.
pub fn Supplies.charge(self, home: Id) -> Charge? { @by_home[home].charge_at(@now) }

// Each home that has ever been given a charge, in order.
pub fn Supplies.charges(self) -> Map<Id, Charge> {
  var charges = Map<Id, Charge>()
  for home in 0..@by_home.size {
    if @charge(home) is some(charge) { charges[home] = charge }
  }

  charges
}

pub fn Supplies.is_low(self, home: Id) -> Bool {
  claim result == @runs_on(home, 1, @low_at.micros())

  @by_home[home].is_low_at(@now, @low_at)
}

pub fn Supplies.low_homes(self) -> Set<Id> {
  var low = Set<Id>()
  for home in 0..@by_home.size {
    if @is_low(home) { low.add(home) }
  }

  low
}

pub fn Supplies.apply(edit self, edit net: Network, change: Change) -> List<Drop> {
  proved require @runs(net)

  match change {
    :set_power(home, setting) => return @set_power(edit net, home, setting)
    :set_charge(home, charge) => @set_charge(edit net, home, charge)
    :set_link(pair) => net.links.set(pair.from, pair.to, pair.link)
  }

  []
}

// A radio that's set to run on a flat battery goes flat again.
fn Supplies.set_power(edit self, edit net: Network, home: Id, setting: Power?) -> List<Drop> {
  proved require @runs(net)
  claim @runs(net) and @time() == old @time() and @home_count() == old @home_count()
  claim @by_home[home].setting == setting
  claim @charge(home) == (old self).charge(home)
  claim every other in 0..@home_count() { other == home or @has_spent(old self, other, 0) }

  @put(edit net, home, Supply { setting, charge: @by_home[home].charge_at(@now), as_of: @now })
  if @by_home[home].is_flat_at(@now) { [Drop { time: @now, home, level: :flat }] } else { [] }
}

fn Supplies.set_charge(edit self, edit net: Network, home: Id, charge: Lifetime) {
  proved require @runs(net)
  claim @runs(net) and @time() == old @time() and @home_count() == old @home_count()
  claim @charge(home) == :left(charge) and @by_home[home].setting == (old @by_home)[home].setting
  claim every other in 0..@home_count() { other == home or @has_spent(old self, other, 0) }

  @put(edit net, home, Supply { ..@by_home[home], charge: :left(charge), as_of: @now })
}

// Moves the clock on. The drops are in order of time, and then of homes.
pub fn Supplies.listen_until(edit self, edit net: Network, time: Duration) -> List<Drop> {
  require time >= @now
  proved require @runs(net)
  claim @runs(net) and @time() == time.micros() and @home_count() == old @home_count()
  claim every home in 0..@home_count() { @has_spent(old self, home, @time() - old @time()) }
  claim every drop in result { drop.time <= time }

  // Running low changes nothing in the network.
  claim result.any(drop => drop.level == :flat) or identical(net, old net)

  var drops = List<Drop>()
  if time >= @calm_until {
    @calm_until = end_of_time
    for home, supply in @by_home {
      invariant every other, each_supply in @by_home {
        net.power(other) == each_supply.power_at(if other < home { time } else { @now })
      }

      invariant drops.any(drop => drop.level == :flat) or identical(net, old net)

      left = supply.draining_at(@now) else continue
      for (level, drain) in levels_ahead(left, @low_at) {
        if drain <= time - @now { drops.push(Drop { time: @now + drain, home, level }) }
      }

      net.set_power(home, supply.power_at(time))
      @calm_until = min(@calm_until, next_drop(supply, time, @low_at))
    }

    drops.sort_by(drop => drop.time)
  }

  @now = time
  drops
}

// Takes the charge for a transmission that has been finished.
pub fn Supplies.transmit(edit self, edit net: Network, home: Id, bytes: Size) -> List<Drop> {
  proved require @runs(net)
  claim @runs(net) and @time() == old @time() and @home_count() == old @home_count()
  claim every other in 0..@home_count() {
    @has_spent(old self, other, if other == home { drain_of(bytes) } else { 0 })
  }

  claim every drop in result { drop.time == @now }
  claim result.any(drop => drop.level == :flat) or identical(net, old net)

  left = @by_home[home].draining_at(@now) else return []
  @put(edit net, home, @by_home[home].after_transmitting(bytes, @now))
  levels_ahead(left, @low_at)
    .filter(((_, drain)) => drain <= cost_of(bytes))
    .map(((level, _)) => Drop { time: @now, home, level })
}

// Takes the charge for a message that has finished spreading. The drops are in order of homes.
pub fn Supplies.send(
  edit self,
  edit net: Network,
  sender: Id,
  repeats: [Repeat],
  text: Str,
) -> List<Drop> {
  proved require @runs(net)
  claim @runs(net) and @time() == old @time() and @home_count() == old @home_count()
  claim every home in 0..@home_count() {
    @has_spent(old self, home, share_of(home, sender, repeats, text))
  }

  claim result.any(drop => drop.level == :flat) or identical(net, old net)

  var drops = List<Drop>()
  transmitters = ([sender] + repeats.map(repeat => repeat.repeater)).sorted()
  for at, home in transmitters {
    invariant every other in 0..@home_count() {
      @has_spent(
        old self,
        other,
        transmitters[..at].count(done => done == other) * drain_of(12 + text.size),
      )
    }

    drops.append(@transmit(edit net, home, airtime.message_bytes(text)))
  }

  drops
}

// Moves the clock on by up to `limit` rounds, in each of which every home transmits its `bytes`. It
// stops before any round that would drop a battery, and returns how many it took.
pub fn Supplies.skip_rounds(edit self, limit: Size, interval: Duration, bytes: [Size]) -> Int {
  require interval > 0s and bytes.size == @by_home.size
  proved require @time() + limit * interval.micros() <= 1 << 60
  claim 0 <= result <= limit and @time() == old @time() + result * interval.micros()
  claim @home_count() == old @home_count()
  claim every home in 0..@home_count() {
    @has_spent(old self, home, result * (interval.micros() + drain_of(bytes[home])))
  }

  // No battery has run low or gone flat.
  claim every home in 0..@home_count() {
    @runs_on(home, 0, 0) == (old self).runs_on(home, 0, 0)
      and @is_low(home) == (old self).is_low(home)
  }

  var rounds = limit
  for home, supply in @by_home {
    invariant every done in 0..home {
      if @by_home[done].draining_at(@now) is some(left) {
        rounds * (interval.micros() + drain_of(bytes[done])) < drain_to_drop(left, @low_at).micros()
      }
    }

    left = supply.draining_at(@now) else continue
    rounds = min(rounds, (drain_to_drop(left, @low_at) - 1us) / (interval + cost_of(bytes[home])))
  }

  @now += rounds * interval
  for home, edit supply in @by_home {
    supply = supply.after_transmitting(rounds * bytes[home], @now)
  }

  @calm_until = @now
  rounds
}

fn Supplies.put(edit self, edit net: Network, home: Id, supply: Supply) {
  proved require 0s <= supply.as_of <= @now and @runs(net)
  claim @runs(net) and @by_home == (old @by_home).with_item_at(home, supply)
  claim @now == old @now and @low_at == old @low_at
  claim if supply.power_at(@now) == (old net).power(home) { identical(net, old net) }

  @by_home[home] = supply
  @calm_until = min(@calm_until, next_drop(supply, @now, @low_at))
  net.set_power(home, supply.power_at(@now))
}

// When listening would next take the battery low or flat, or the end of time if it never would.
fn next_drop(supply: Supply, now: Duration, low_at: LowMark) -> Duration {
  left = supply.draining_at(now) else return end_of_time
  now + drain_to_drop(left, low_at)
}

fn drain_to_drop(left: Duration, low_at: LowMark) -> Duration {
  if left > low_at { left - low_at } else { left }
}
