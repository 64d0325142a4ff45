// The terms that the claims on batteries are written in.
part of neighborhood

pub spec fn Neighborhood.time(self) -> Int { @now.micros() }

pub spec fn Neighborhood.home_count(self) -> Int { @supplies.size }

spec fn Neighborhood.is_on_battery(self, home: Id) -> Bool {
  @supplies[home].setting == :battery or @supplies[home].setting == :unwilling
}

// Says that the radio is set to run on a battery, which has from `least` to `most` microseconds.
spec fn Neighborhood.runs_on(self, home: Id, least: Int, most: Int) -> Bool {
  @is_on_battery(home) and @charge(home) is some(charge) and least <= charge.micros() <= most
}

// Says that each radio in `net` is as it was set, except that one on a flat battery is off.
spec fn is_powered_by(net: Network, supplies: [Supply], now: Duration) -> Bool {
  net.home_count() == supplies.size and every home, supply in supplies {
    is_flat = (supply.setting == :battery or supply.setting == :unwilling)
      and supply.charge_at(now) is some(charge)
      and charge.micros() == 0
    net.power(home) == if is_flat { none } else { supply.setting }
  }
}

// Says that since `before`, a home that was on a battery has lost `micros`, or all that it had. Any
// other has kept its charge.
pub spec fn Neighborhood.has_lost(self, before: Neighborhood, home: Id, micros: Int) -> Bool {
  home < @supplies.size and @supplies.size == before.supplies.size and match before.charge(home) {
    some(had) => @charge(home) is some(has)
      and has.micros() == max(had.micros() - if before.is_on_battery(home) { micros } else { 0 }, 0)
    none => @charge(home) is none
  }
}

// Says that the home is set as it was, too.
pub spec fn Neighborhood.has_spent(self, before: Neighborhood, home: Id, micros: Int) -> Bool {
  @has_lost(before, home, micros) and @supplies[home].setting == before.supplies[home].setting
}

// What it takes to transmit, in microseconds.
pub spec fn drain_of(bytes: Int) -> Int { bytes * 1_000_000 }

// What a message takes from `home`, for each time that it transmitted it.
pub spec fn share_of(home: Id, sender: Id, repeats: [Repeat], text: Str) -> Int {
  copies = Int(home == sender) + repeats.count(repeat => repeat.repeater == home)
  copies * drain_of(12 + text.size)
}
