// Drains every home's battery, and switches the network's radios on and off to match.
import ./airtime
import ./network { Network, Repeat }
import ./radio { Power }
import ./repeaters { Id }
import ./scenario { Home }
import ./supply { Charge, Level, Lifetime, LowMark, Supply, cost_of, levels_ahead }

const end_of_time = 1us * (1 << 60)  // the longest Duration

// A battery has run low, or gone flat.
pub data Drop { time: Duration, home: Id, level: Level }

pub type Supplies {
  by_home: List<Supply>,
  low_at: LowMark,
  now: Duration = 0s,
  calm_until: Duration = 0s,  // Listening drops no battery before this, so none has to be visited.
}

pub fn Supplies.new(homes: [Home], low_at: LowMark) -> Supplies {
  by_home = homes.map(home => Supply {
    setting: home.power,
    charge: home.charge.map(left => Charge.left(left)),
    as_of: 0s,
  })

  Supplies { by_home, low_at }
}

// A network of the radios that these run, with no links.
pub fn Supplies.network(self) -> Network {
  var net = Network.new(@by_home.size)
  for home, supply in @by_home { net.set_power(home, supply.power_at(@now)) }
  net
}

// Returns none for a home that has never been given a charge.
pub fn Supplies.charge(self, home: Id) -> Charge? { @by_home[home].charge_at(@now) }

pub fn Supplies.charged_homes(self) -> List<(Id, Charge)> {
  var charged = List<(Id, Charge)>()
  for home in 0..@by_home.size {
    if @charge(home) is some(charge) { charged.push((home, charge)) }
  }

  charged
}

pub fn Supplies.is_low(self, home: Id) -> Bool { @by_home[home].is_low_at(@now, @low_at) }

pub fn Supplies.low_homes(self) -> Set<Id> {
  var low = Set<Id>()
  for home in 0..@by_home.size {
    if @is_low(home) { low.add(home) }
  }

  low
}

// A radio that's set to run on a flat battery goes flat again.
pub fn Supplies.set_power(edit self, edit net: Network, home: Id, setting: Power?) -> List<Drop> {
  @put(edit net, home, Supply { setting, charge: @by_home[home].charge_at(@now), as_of: @now })
  if @by_home[home].is_flat_at(@now) { [Drop { time: @now, home, level: :flat }] } else { [] }
}

pub fn Supplies.set_charge(edit self, edit net: Network, home: Id, charge: Lifetime) {
  @put(edit net, home, Supply { ..@by_home[home], charge: :left(charge), as_of: @now })
}

// Moves the clock on. The drops are in order of time, and then of homes.
pub fn Supplies.listen_until(edit self, edit net: Network, time: Duration) -> List<Drop> {
  var drops = List<Drop>()
  if time >= @calm_until {
    @calm_until = end_of_time
    for home, supply in @by_home {
      left = supply.draining_at(@now) else continue
      for (level, drain) in levels_ahead(left, @low_at) {
        if drain <= time - @now { drops.push(Drop { time: @now + drain, home, level }) }
      }

      net.set_power(home, supply.power_at(time))
      @calm_until = min(@calm_until, next_drop(supply, time, @low_at))
    }

    drops.sort_by(drop => drop.time)
  }

  @now = time
  drops
}

// Takes the charge for a transmission that has been finished.
pub fn Supplies.transmit(edit self, edit net: Network, home: Id, bytes: Int) -> List<Drop> {
  left = @by_home[home].draining_at(@now) else return []
  @put(edit net, home, @by_home[home].after_transmitting(bytes, @now))
  levels_ahead(left, @low_at)
    .filter(((_, drain)) => drain <= cost_of(bytes))
    .map(((level, _)) => Drop { time: @now, home, level })
}

// Takes the charge for a message that has finished spreading. The drops are in order of homes.
pub fn Supplies.send(
  edit self,
  edit net: Network,
  sender: Id,
  repeats: [Repeat],
  text: Str,
) -> List<Drop> {
  var drops = List<Drop>()
  for home in ([sender] + repeats.map(repeat => repeat.repeater)).sorted() {
    drops.append(@transmit(edit net, home, airtime.message_bytes(text)))
  }

  drops
}

// Moves the clock on by up to `limit` rounds, in each of which every home transmits its `bytes`. It
// stops before any round that would drop a battery, and returns how many it took.
pub fn Supplies.skip_rounds(edit self, limit: Size, interval: Duration, bytes: [Size]) -> Int {
  var rounds = limit
  for home, supply in @by_home {
    left = supply.draining_at(@now) else continue
    rounds = min(rounds, (drain_to_drop(left, @low_at) - 1us) / (interval + cost_of(bytes[home])))
  }

  @now += rounds * interval
  for home, edit supply in @by_home {
    supply = supply.after_transmitting(rounds * bytes[home], @now)
  }

  @calm_until = @now
  rounds
}

fn Supplies.put(edit self, edit net: Network, home: Id, supply: Supply) {
  @by_home[home] = supply
  @calm_until = min(@calm_until, next_drop(supply, @now, @low_at))
  net.set_power(home, supply.power_at(@now))
}

// When listening would next take the battery low or flat, or the end of time if it never would.
fn next_drop(supply: Supply, now: Duration, low_at: LowMark) -> Duration {
  left = supply.draining_at(now) else return end_of_time
  now + drain_to_drop(left, low_at)
}

fn drain_to_drop(left: Duration, low_at: LowMark) -> Duration {
  if left > low_at { left - low_at } else { left }
}
