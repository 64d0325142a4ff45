// The homes as a run finds them: their network, and what each radio runs on. The real run and the
// replay with flooding each have one.
part neighborhood_terms, neighborhood_draining

import ./airtime
import ./network { Network, Repeat, Spread }
import ./radio { Greeting, Power }
import ./repeaters { Id }
import ./scenario { Change, Scenario }
import ./supply { Charge, Level, Lifetime, LowMark, Supply, cost_of, levels_ahead }

// The longest Duration, which is about 36,000 years. A later time would be clamped to it.
pub const end_of_time = 1us * (1 << 60)

// A battery has run low, or gone flat.
pub data Drop { time: Duration, home: Id, level: Level }

pub type Neighborhood {
  pub readonly network: Network,
  supplies: List<Supply>,  // by home
  low_at: LowMark,
  now: Duration = 0s,
  calm_until: Duration = 0s,  // Listening drops no battery before this, so none has to be visited.
}
  claim @now >= 0s and every supply in @supplies { 0s <= supply.as_of <= @now }
  claim every supply in @supplies { @calm_until <= next_drop(supply, @now, @low_at) }

  // A flat radio is off, so it neither transmits nor hears.
  claim is_powered_by(@network, @supplies, @now)

// The homes and links as `plan` gives them, before any radio has greeted.
pub fn Neighborhood.new(plan: Scenario, low_at: LowMark) -> Neighborhood {
  claim result.time() == 0 and result.home_count() == plan.homes.size

  supplies = plan.homes.map(home => Supply {
    setting: home.power,
    charge: home.charge.map(left => Charge.left(left)),
    as_of: 0s,
  })

  var net = Network.new(supplies.size)
  for home, supply in supplies { net.set_power(home, supply.power_at(0s)) }
  for pair in plan.links { net.links.set(pair.from, pair.to, pair.link) }
  for id, home in plan.homes {
    if home.favorite is some(favorite) { net.favorites[id] = favorite }
  }

  Neighborhood { network: net, supplies, low_at }
}

// Returns none for a home that has never been given a charge.
pub fn Neighborhood.charge(self, home: Id) -> Charge? { @supplies[home].charge_at(@now) }

// Each home that has ever been given a charge, in order.
pub fn Neighborhood.charges(self) -> Map<Id, Charge> {
  var charges = Map<Id, Charge>()
  for home in 0..@supplies.size {
    if @charge(home) is some(charge) { charges[home] = charge }
  }

  charges
}

pub fn Neighborhood.is_low(self, home: Id) -> Bool {
  claim result == @runs_on(home, 1, @low_at.micros())

  @supplies[home].is_low_at(@now, @low_at)
}

pub fn Neighborhood.apply(edit self, change: Change) -> List<Drop> {
  match change {
    :set_power(home, setting) => return @set_power(home, setting)
    :set_charge(home, charge) => @set_charge(home, charge)
    :set_link(pair) => @network.links.set(pair.from, pair.to, pair.link)
  }

  []
}

// A radio that's set to run on a flat battery goes flat again.
fn Neighborhood.set_power(edit self, home: Id, setting: Power?) -> List<Drop> {
  claim @time() == old @time() and @home_count() == old @home_count()
  claim @supplies[home].setting == setting
  claim @charge(home) == (old self).charge(home)
  claim every other in 0..@home_count() { other == home or @has_spent(old self, other, 0) }

  @put(home, Supply { setting, charge: @supplies[home].charge_at(@now), as_of: @now })
  if @supplies[home].is_flat_at(@now) { [Drop { time: @now, home, level: :flat }] } else { [] }
}

fn Neighborhood.set_charge(edit self, home: Id, charge: Lifetime) {
  claim @time() == old @time() and @home_count() == old @home_count()
  claim @charge(home) == :left(charge) and @supplies[home].setting == (old @supplies)[home].setting
  claim every other in 0..@home_count() { other == home or @has_spent(old self, other, 0) }

  @put(home, Supply { ..@supplies[home], charge: :left(charge), as_of: @now })
}

fn Neighborhood.put(edit self, home: Id, supply: Supply) {
  proved require 0s <= supply.as_of <= @now
  claim @supplies == (old @supplies).with_item_at(home, supply)
  claim @now == old @now and @low_at == old @low_at
  claim if supply.power_at(@now) == (old @network).power(home) { identical(@network, old @network) }

  @supplies[home] = supply
  @calm_until = min(@calm_until, next_drop(supply, @now, @low_at))
  @network.set_power(home, supply.power_at(@now))
}

// Plays the greetings that come before the clock starts, which are free. Returns each radio's
// repeaters.
pub fn Neighborhood.catch_up(edit self) -> List<List<Id>> {
  var low = Set<Id>()
  for home in 0..@supplies.size {
    if @is_low(home) { low.add(home) }
  }

  @network.catch_up(low)
}

// This takes no charge, so follow it with `pay_to_transmit`. Returns none if the radio is off.
pub fn Neighborhood.greet(edit self, home: Id) -> Frozen<Greeting>? {
  @network.greet(home, @is_low(home))
}

// This takes no charge, so follow it with `pay_for_message`.
pub fn Neighborhood.send(edit self, sender: Id) -> Spread { @network.send(sender) }
