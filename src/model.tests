// A small neighborhood for generated tests, and what the spec says about it. This sees the real
// links, which no radio does, and uses none of the radios' rules.
import random
import ./links { Link }
import ./radio { Power }
import ./repeaters { Id }

pub type World {
  pub powers: List<Power?>,
  pub low: List<Id> = [],
  pub favorites: Map<Id, Id> = Map(),
  carries: Set<(Id, Id)>,
}

pub fn World.new(size: Size) -> World {
  World { powers: List.filled_by(size, _ => none), carries: Set() }
}

pub fn World.set_link(edit self, from: Id, to: Id, link: Link) {
  @carries.retain(pair => pair != (from, to) and pair != (to, from))
  if link != :cut { @carries.add((from, to)) }
  if link == :two_way { @carries.add((to, from)) }
}

pub fn World.one_way_links(self) -> List<(Id, Id)> {
  @carries.filter(((from, to)) => not @carries.has((to, from))).keys()
}

pub fn draw_power(edit rng: random.Rng) -> Power? {
  powers: List<Power?> = [none, :unwilling, :backup, :backup, :battery, :battery, :battery]
  powers[rng.below(powers.size)]
}

// Most links end up cut, so that there are paths of several hops.
pub fn draw_link(edit rng: random.Rng) -> Link {
  kinds: List<Link> = [:two_way, :two_way, :two_way, :one_way, :cut, :cut, :cut, :cut]
  kinds[rng.below(kinds.size)]
}

pub fn World.homes(self) -> List<Id> { List.filled_by(@powers.size, home => Id(home)) }

pub fn World.is_on(self, home: Id) -> Bool { @powers[home] is not none }

pub fn World.is_willing(self, home: Id) -> Bool {
  @powers[home] == :backup or @powers[home] == :battery
}

pub fn World.hears(self, listener: Id, transmitter: Id) -> Bool {
  @is_on(listener) and @is_on(transmitter) and @carries.has((transmitter, listener))
}

pub fn World.is_two_way(self, a: Id, b: Id) -> Bool { @hears(a, b) and @hears(b, a) }

// The homes two hops from `home` that the willing ones among `repeaters` reach.
pub fn World.covered(self, home: Id, repeaters: [Id]) -> List<Id> {
  @homes().filter(far => {
    far != home and not @is_two_way(home, far) and repeaters.any(repeater => {
      @is_willing(repeater) and @is_two_way(home, repeater) and @is_two_way(repeater, far)
    })
  })
}

// The other homes that `sender` has a path to through willing radios, where each hop passes
// `is_hop`.
pub fn World.joined_to(self, sender: Id, is_hop: fn(Id, Id) -> Bool) -> Set<Id> {
  @joined_through(@homes().filter(home => @is_willing(home)), sender, is_hop)
}

pub fn World.joined_through(self, relays: [Id], sender: Id, is_hop: fn(Id, Id) -> Bool) -> Set<Id> {
  var joined = Set<Id>()
  for _ in @homes() {
    for from in @homes() {
      if from == sender or (joined.has(from) and relays.has(from)) {
        joined.extend(@homes().filter(to => to != sender and is_hop(from, to)))
      }
    }
  }

  joined
}

// Checks rules 1 to 4, that the favorite is chosen if it could replace a repeater of the same kind,
// and that otherwise the earlier home wins a tie. `covered` gives the homes that some repeaters
// would cover, in order.
pub fn expect_right_choice(
  chosen: [Id],
  homes: [Id],
  kinds: Kinds,
  favorite: Id?,
  covered: fn([Id]) -> List<Id>,
) {
  expect covered(chosen) == covered(homes)
  not_silent = homes.filter(home => not kinds.silent.has(home))
  backups = not_silent.filter(home => kinds.backups.has(home))
  not_low = not_silent.filter(home => not kinds.low.has(home))
  for repeater in chosen {
    others = chosen.filter(other => other != repeater)
    expect covered(others) != covered(chosen)
    expect backups.has(repeater) or covered(others + backups) != covered(chosen)
    expect not kinds.low.has(repeater) or covered(others + not_low) != covered(chosen)
    expect not kinds.silent.has(repeater) or covered(others + not_silent) != covered(chosen)
    if favorite is some(wanted) and wanted != repeater {
      expect not kinds.are_same(wanted, repeater) or covered(others + [wanted]) != covered(chosen)
    }

    expect repeater == favorite or not homes.any(earlier => {
      earlier < repeater
        and kinds.are_same(earlier, repeater)
        and covered([earlier]) == covered([repeater])
    })
  }
}

// What a radio goes by in choosing among its neighbors.
pub data Kinds { backups: List<Id>, low: List<Id>, silent: List<Id> }

// Silent neighbors are one kind, whatever their power.
fn Kinds.are_same(self, a: Id, b: Id) -> Bool {
  if @silent.has(a) or @silent.has(b) { return @silent.has(a) and @silent.has(b) }
  @backups.has(a) == @backups.has(b) and @low.has(a) == @low.has(b)
}

pub fn World.expect_right_repeaters(self, home: Id, chosen: [Id], silent: [Id] = []) {
  backups = @homes().filter(other => @powers[other] == :backup)
  expect_right_choice(
    chosen,
    @homes(),
    Kinds { backups, low: @low, silent },
    @favorites.get(home),
    repeaters => @covered(home, repeaters),
  )
}
