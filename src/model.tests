// A small neighborhood for generated tests, and what the spec says about it. This sees the real
// links, which no radio does, and uses none of the radios' rules.
import random
import ./links { Link }
import ./network { Network }
import ./radio { Power }
import ./repeaters { Id }

pub const home_count = 12

pub type World { pub powers: List<Power?>, carries: Set<(Id, Id)> }

pub fn World.new() -> World {
  World { powers: List.filled_by(home_count, _ => none), carries: Set() }
}

// Makes one random change, both here and in `network`. Most links end up cut, so that there are
// paths of several hops.
pub fn World.change(edit self, edit network: Network, edit rng: random.Rng) {
  from = rng.below(home_count)
  to = rng.below(home_count)
  if from == to or rng.below(4) == 0 {
    powers: List<Power?> = [none, :unwilling, :backup, :backup, :battery, :battery, :battery]
    @powers[from] = powers[rng.below(powers.size)]
    network.set_power(from, @powers[from])
    return
  }

  kinds: List<Link> = [:two_way, :two_way, :two_way, :one_way, :cut, :cut, :cut, :cut]
  link = kinds[rng.below(kinds.size)]
  @carries.retain(pair => pair != (from, to) and pair != (to, from))
  if link != :cut { @carries.add((from, to)) }
  if link == :two_way { @carries.add((to, from)) }
  network.links.set(from, to, link)
}

pub fn homes() -> List<Id> { List.filled_by(home_count, home => Id(home)) }

pub fn World.is_on(self, home: Id) -> Bool { @powers[home] is not none }

pub fn World.is_willing(self, home: Id) -> Bool {
  @powers[home] == :backup or @powers[home] == :battery
}

pub fn World.hears(self, listener: Id, transmitter: Id) -> Bool {
  @is_on(listener) and @is_on(transmitter) and @carries.has((transmitter, listener))
}

pub fn World.is_two_way(self, a: Id, b: Id) -> Bool { @hears(a, b) and @hears(b, a) }

// The homes two hops from `home` that the willing ones among `repeaters` reach.
pub fn World.covered(self, home: Id, repeaters: [Id]) -> List<Id> {
  homes().filter(far => {
    far != home and not @is_two_way(home, far) and repeaters.any(repeater => {
      @is_willing(repeater) and @is_two_way(home, repeater) and @is_two_way(repeater, far)
    })
  })
}

// The other homes that `sender` has a path to through willing radios, where each hop passes
// `is_hop`.
pub fn World.joined_to(self, sender: Id, is_hop: fn(Id, Id) -> Bool) -> Set<Id> {
  var joined = Set<Id>()
  for _ in 0..home_count {
    for from in homes() {
      if from == sender or (joined.has(from) and @is_willing(from)) {
        joined.extend(homes().filter(to => to != sender and is_hop(from, to)))
      }
    }
  }

  joined
}
