import random
import ./model { World, homes }

// Has every radio greet once, in `order`, and returns each one's repeaters.
fn greet_all(edit network: Network, order: [Id]) -> List<List<Id>> {
  var appointed = List.filled(order.size, List<Id>())
  for home in order {
    if network.greet(home) is some(greeting) { appointed[home] = greeting.repeaters }
  }

  appointed
}

// Makes many changes with greetings between them, which leaves the radios with stale beliefs.
fn stir(edit world: World, edit network: Network, edit rng: random.Rng) {
  for _ in 0..200 {
    world.change(edit network, edit rng)
    _ = network.greet(rng.below(model.home_count))
  }
}

// The radios take their turns in a new order each round, as if their clocks drifted.
fn settle(edit network: Network, edit rng: random.Rng) -> List<List<Id>> {
  var order = homes(), appointed = List<List<Id>>()
  for _ in 0..rounds_to_settle {
    rng.shuffle(edit order)
    appointed = greet_all(edit network, order)
  }

  appointed
}

test "six rounds after any changes, the repeaters are right for the real links" (seed: u32) {
  var rng = random.new(seed), world = World.new(), network = Network.new(model.home_count)
  stir(edit world, edit network, edit rng)
  backups = homes().filter(home => world.powers[home] == :backup)
  for home, chosen in settle(edit network, edit rng) {
    covered = world.covered(home, chosen)
    expect covered == world.covered(home, homes())
    for repeater in chosen {
      expect world.covered(home, chosen.filter(other => other != repeater)) != covered
      expect backups.has(repeater)
        or world.covered(home, backups + [repeater]) != world.covered(home, backups)
    }
  }
}

// 0 reaches 3 through 1, which has backup power, or else through 2.
fn diamond() -> Network {
  var network = Network.new(4)
  for home in 0..4 {
    network.set_power(home, if home == 1 { :backup } else { :battery })
  }

  for (from, to) in [(0, 1), (0, 2), (1, 3), (2, 3)] { network.links.set(from, to, :two_way) }
  network
}

test "a link that has always been one-way never counts, even while the radios learn" {
  var network = diamond()
  (from, to) = each((0, 1), (1, 0), (1, 3), (3, 1))
  network.links.set(from, to, :one_way)
  for round in 0..10 {
    chosen = greet_all(edit network, [0, 1, 2, 3])[0]
    expect chosen == [2] or (round < 3 and chosen == [])
  }
}

test "the slowest news, of a second hop that turns one-way, takes all six rounds" {
  var network = diamond()
  order: List<Id> = [0, 1, 2, 3]
  for _ in 0..rounds_to_settle { _ = greet_all(edit network, order) }
  _ = network.greet(1)
  network.links.set(3, 1, :one_way)
  for round in 1..=6 {
    expect greet_all(edit network, order)[0] == if round < 6 { [1] } else { [2] }
  }
}

test "a radio that's switched off and on again knows nobody" {
  var network = diamond()
  for _ in 0..rounds_to_settle { _ = greet_all(edit network, [0, 1, 2, 3]) }
  network.set_power(0, none)
  expect network.greet(0) is none
  network.set_power(0, :battery)
  expect network.greet(0) is some(greeting) and greeting.two_way == [] and greeting.repeaters == []
}
