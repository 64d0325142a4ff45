import random
import ./model { World, homes }

// Has every radio greet once, in `order`, and returns each one's repeaters.
fn greet_all(edit network: Network, order: [Id]) -> List<List<Id>> {
  var appointed = List.filled(order.size, List<Id>())
  for home in order {
    if network.greet(home) is some(greeting) { appointed[home] = greeting.repeaters }
  }

  appointed
}

// Makes many changes with greetings between them, which leaves the radios with stale beliefs.
fn stir(edit world: World, edit network: Network, edit rng: random.Rng) {
  for _ in 0..200 {
    world.change(edit network, edit rng)
    _ = network.greet(rng.below(model.home_count))
  }
}

// The radios take their turns in a new order each round, as if their clocks drifted.
fn draw_rounds(edit rng: random.Rng) -> List<List<Id>> {
  var order = homes(), rounds = List<List<Id>>()
  for _ in 0..rounds_to_settle {
    rng.shuffle(edit order)
    rounds.push(order)
  }

  rounds
}

fn play(edit network: Network, rounds: [List<Id>]) -> List<List<Id>> {
  var appointed = List<List<Id>>()
  for order in rounds { appointed = greet_all(edit network, order) }
  appointed
}

fn settle(edit network: Network, edit rng: random.Rng) -> List<List<Id>> {
  play(edit network, draw_rounds(edit rng))
}

// When the order changes, a neighbor that works is silent if it had no turn between a radio's last
// two.
fn expect_right_after(rounds: [List<Id>], world: World, appointed: [List<Id>]) {
  for home, chosen in appointed {
    gaps = rounds.join([]).split_where(greeter => greeter == home).map(gap => copy gap)
    silent = homes().filter(other => not gaps[gaps.size - 2].has(other))
    world.expect_right_repeaters(home, chosen, silent)
  }
}

test "six rounds after any changes, the repeaters are right for the real links" (seed: u32) {
  var rng = random.new(seed), world = World.new(), network = Network.new(model.home_count)
  stir(edit world, edit network, edit rng)
  rounds = draw_rounds(edit rng)
  expect_right_after(rounds, world, play(edit network, rounds))

  // In a steady order, nobody that works is silent.
  for home, chosen in play(edit network, rounds.last_items(1)) {
    world.expect_right_repeaters(home, chosen)
  }
}

// 0 reaches 3 through 1, which has backup power, or else through 2.
fn diamond() -> Network {
  var network = Network.new(4)
  for home in 0..4 {
    network.set_power(home, if home == 1 { :backup } else { :battery })
  }

  for (from, to) in [(0, 1), (0, 2), (1, 3), (2, 3)] { network.links.set(from, to, :two_way) }
  network
}

test "a link that has always been one-way never counts, even while the radios learn" {
  var network = diamond()
  (from, to) = each((0, 1), (1, 0), (1, 3), (3, 1))
  network.links.set(from, to, :one_way)
  for round in 0..10 {
    chosen = greet_all(edit network, [0, 1, 2, 3])[0]
    expect chosen == [2] or (round < 3 and chosen == [])
  }
}

// Says that the link was two-way at some point in `history`, or that it reversed twice. A link that
// keeps reversing can carry every greeting both ways, and then no radio could tell.
fn could_be_two_way(history: [World], a: Id, b: Id) -> Bool {
  var directions =
    history.filter(world => world.hears(a, b) or world.hears(b, a)).map(world => world.hears(a, b))
  directions.dedup()
  history.any(world => world.is_two_way(a, b)) or directions.size > 2
}

test "a one-way link never counts, however it appears, reverses or is cut" (seed: u32) {
  var rng = random.new(seed), world = World.new(), network = Network.new(model.home_count)
  stir(edit world, edit network, edit rng)
  _ = settle(edit network, edit rng)
  var history: List<World> = [world]
  for _ in 0..10 {
    if rng.below(2) == 0 {
      world.change(edit network, edit rng)
    } else {
      world.reverse_one_way_link(edit network, edit rng)
    }

    history.push(world)
    for _ in 0..rng.below(2 * model.home_count) {
      home = rng.below(model.home_count)
      greeting = network.greet(home) else continue

      // The first hop is to a repeater, and the second to a home that its greeting calls two-way.
      for other in greeting.repeaters + greeting.two_way {
        expect could_be_two_way(history, home, other)
      }

      for repeat in network.send(home).repeats {
        expect could_be_two_way(history, repeat.heard_from, repeat.repeater)
      }
    }
  }
}

test "the slowest news, of a second hop that turns one-way, takes all six rounds" {
  var network = diamond()
  order: List<Id> = [0, 1, 2, 3]
  for _ in 0..rounds_to_settle { _ = greet_all(edit network, order) }
  _ = network.greet(1)
  network.links.set(3, 1, :one_way)
  for round in 1..=6 {
    expect greet_all(edit network, order)[0] == if round < 6 { [1] } else { [2] }
  }
}

test "a radio that's switched off and on again knows nobody" {
  var network = diamond()
  for _ in 0..rounds_to_settle { _ = greet_all(edit network, [0, 1, 2, 3]) }
  network.set_power(0, none)
  expect network.greet(0) is none
  network.set_power(0, :battery)
  expect network.greet(0) is some(greeting) and greeting.two_way == [] and greeting.repeaters == []
}

test "a radio that's switched off and on again still has its favorite" {
  var network = diamond()
  network.set_power(1, :battery)
  network.favorites[0] = 2
  network.set_power(0, none)
  network.set_power(0, :battery)
  expect network.catch_up(Set()) == [[2], [0], [0], [1]]
}

fn repeaters_of(outcome: Spread) -> List<Id> { outcome.repeats.map(repeat => repeat.repeater) }

test "once the radios settle, a message reaches everyone on a willing two-way path" (seed: u32) {
  var rng = random.new(seed), world = World.new(), network = Network.new(model.home_count)
  stir(edit world, edit network, edit rng)
  appointed = settle(edit network, edit rng)
  for sender in homes().filter(home => world.is_on(home)) {
    outcome = network.send(sender)
    expect outcome.reached.has_all(
      world.joined_to(sender, (from, to) => world.is_two_way(from, to))
    )
    expect outcome.repeats.all(repeat => appointed[repeat.heard_from].has(repeat.repeater))
  }
}

test "while nothing fails, a message reaches everyone that it did before" (seed: u32) {
  var rng = random.new(seed), world = World.new(), network = Network.new(model.home_count)
  stir(edit world, edit network, edit rng)
  _ = settle(edit network, edit rng)
  senders = homes().filter(home => world.is_on(home))
  joined = senders.map(sender => world.joined_to(sender, (from, to) => world.is_two_way(from, to)))
  var order = homes()
  for _ in 0..8 {
    rng.shuffle(edit order)
    for home in order {
      if rng.below(8) == 0 { world.improve(edit network, edit rng) }
      _ = network.greet(home)
      for at, sender in senders { expect network.send(sender).reached.has_all(joined[at]) }
    }
  }
}

test "batteries that turn low cost nobody a message, even as links and radios are added" (
  seed: u32,
) {
  var rng = random.new(seed), world = World.new(), network = Network.new(model.home_count)
  stir(edit world, edit network, edit rng)
  expect_no_loss_as_batteries_turn_low(edit world, edit network, edit rng)
}

fn expect_no_loss_as_batteries_turn_low(
  edit world: World,
  edit network: Network,
  edit rng: random.Rng,
) {
  _ = settle(edit network, edit rng)
  senders = homes().filter(home => world.is_on(home))
  joined = senders.map(sender => world.joined_to(sender, (from, to) => world.is_two_way(from, to)))
  var order = homes(), low = Set<Id>()
  for round in 0..8 {
    rng.shuffle(edit order)
    for home in order {
      if rng.below(4) == 0 { low.add(home) }
      if round >= 2 and rng.below(8) == 0 { world.improve(edit network, edit rng) }
      _ = network.greet(home, low.has(home))
      for at, sender in senders { expect network.send(sender).reached.has_all(joined[at]) }
    }
  }
}

// It has more links and willing radios than `stir` leaves, so that favorites often matter.
fn stir_with_favorites(edit world: World, edit network: Network, edit rng: random.Rng) {
  stir(edit world, edit network, edit rng)
  for _ in 0..12 { world.improve(edit network, edit rng) }
  world.pick_favorites(edit network, edit rng)
}

test "a favorite keeps the rules, and only changes its own home's choice" (seed: u32) {
  var rng = random.new(seed), world = World.new(), network = Network.new(model.home_count)
  stir_with_favorites(edit world, edit network, edit rng)
  rounds = draw_rounds(edit rng)
  with_all = play(edit network, rounds)
  expect_right_after(rounds, world, with_all)

  network.favorites.retain((home, _) => home % 2 == 0)
  with_half = play(edit network, rounds)
  network.favorites.clear()
  for home, usual in play(edit network, rounds) {
    expect with_half[home] == if home % 2 == 0 { with_all[home] } else { usual }
  }
}

test "favorites cost nobody a message, even as batteries turn low and links are added" (seed: u32) {
  var rng = random.new(seed), world = World.new(), network = Network.new(model.home_count)
  stir_with_favorites(edit world, edit network, edit rng)
  expect_no_loss_as_batteries_turn_low(edit world, edit network, edit rng)
}

test "once a failed radio has missed a greeting, nobody relies on it who needn't" (seed: u32) {
  var rng = random.new(seed), world = World.new(), network = Network.new(model.home_count)
  stir_with_favorites(edit world, edit network, edit rng)
  _ = network.catch_up(Set())
  failed: Id = rng.below(model.home_count)
  through_failed = homes().map(home => world.covered(home, [failed]))
  world.powers[failed] = none
  network.set_power(failed, none)

  var low = Set<Id>()
  for turn in 0..rounds_to_settle * model.home_count {
    home = Id(turn % model.home_count)
    if rng.below(3) == 0 { low.add(home) }
    if network.greet(home, low.has(home)) is none or turn < failed { continue }
    within_reach = Set.of(world.covered(home, homes()))
    if within_reach.has_all(Set.of(through_failed[home])) {
      expect network.send(home).reached.has_all(within_reach)
    }
  }
}

test "even with stale beliefs, only radios that flooding would use repeat, once each" (seed: u32) {
  var rng = random.new(seed), world = World.new(), network = Network.new(model.home_count)
  stir(edit world, edit network, edit rng)
  for sender in homes().filter(home => world.is_on(home)) {
    in_reach = world.joined_to(sender, (from, to) => world.hears(to, from))
    flooded = network.flood(sender)
    expect flooded.reached == in_reach
    expect repeaters_of(flooded).sorted()
      == in_reach.keys().filter(home => world.is_willing(home)).sorted()

    outcome = network.send(sender)
    repeated = repeaters_of(outcome)
    expect Set.of(repeated).size == repeated.size
    expect Set.of(repeaters_of(flooded)).has_all(Set.of(repeated))

    heard = homes().filter(home => (repeated + [sender]).any(from => world.hears(home, from)))
    expect outcome.reached == Set.of(heard.filter(home => home != sender))
  }
}

fn settled_diamond() -> Network {
  var network = diamond()
  for _ in 0..rounds_to_settle { _ = greet_all(edit network, [0, 1, 2, 3]) }
  network
}

test "one repeat does the work of three" {
  var network = settled_diamond()
  expect network.send(0)
    == Spread { reached: Set.of([1, 2, 3]), repeats: [Repeat { repeater: 1, heard_from: 0 }] }
  expect repeaters_of(network.flood(0)) == [1, 2, 3]
}

test "a radio that stays on while its power changes keeps what it knows" {
  var network = settled_diamond()
  power = each(Power.all)
  network.set_power(0, power)
  expected = Greeting {
    sender: 0,
    power,
    one_way: [],
    unconfirmed: [],
    two_way: [1, 2],
    repeaters: [1],
  }

  expect network.greet(0) == Frozen.of(expected)
}

test "a repeater whose generator stops goes on repeating from its battery" {
  var network = settled_diamond()
  network.set_power(1, :battery)
  expect network.send(0).repeats == [Repeat { repeater: 1, heard_from: 0 }]
}

fn misses_from_0(edit network: Network) -> List<(Id, Miss)> {
  outcome = network.send(0)
  network.misses(0, outcome.reached)
}

test "each miss has its reason" {
  var network = settled_diamond()
  expect misses_from_0(edit network) == []

  network.set_power(1, none)
  expect misses_from_0(edit network) == [(1, :off), (3, :not_caught_up)]

  network.links.set(2, 3, :one_way)
  expect misses_from_0(edit network) == [(1, :off), (3, :one_way)]

  network.set_power(2, :unwilling)
  expect misses_from_0(edit network) == [(1, :off), (3, :beyond_unwilling)]

  network.links.set(3, 2, :one_way)
  expect misses_from_0(edit network) == [(1, :off), (3, :out_of_reach)]
}
