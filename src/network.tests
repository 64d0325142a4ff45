// Examples on a diamond of four homes, and then random trials against the model.
import random
import ./flooding { flood }
import ./model { World }

// Has every radio greet once, in `order`, and returns each one's repeaters.
fn greet_all(edit network: Network, order: [Id]) -> List<List<Id>> {
  var appointed = List.filled(order.size, List<Id>())
  for home in order {
    if network.greet(home) is some(greeting) { appointed[home] = greeting.repeaters }
  }

  appointed
}

fn repeaters_of(outcome: Spread) -> List<Id> { outcome.repeats.map(repeat => repeat.repeater) }

// 0 reaches 3 through 1, which has backup power, or else through 2.
fn diamond() -> Network {
  var network = Network.new(4)
  for home in 0..4 {
    network.set_power(home, if home == 1 { :backup } else { :battery })
  }

  for (from, to) in [(0, 1), (0, 2), (1, 3), (2, 3)] { network.links.set(from, to, :two_way) }
  network
}

pub fn settled_diamond() -> Network {
  var network = diamond()
  for _ in 0..rounds_to_settle { _ = greet_all(edit network, [0, 1, 2, 3]) }
  network
}

test "a link that has always been one-way never counts, even while the radios learn" {
  var network = diamond()
  (from, to) = each((0, 1), (1, 0), (1, 3), (3, 1))
  network.links.set(from, to, :one_way)
  for round in 0..10 {
    chosen = greet_all(edit network, [0, 1, 2, 3])[0]
    expect chosen == [2] or (round < 3 and chosen == [])
  }
}

test "the slowest news, of a second hop that turns one-way, takes all six rounds" {
  var network = settled_diamond()
  _ = network.greet(1)
  network.links.set(3, 1, :one_way)
  for round in 1..=6 {
    expect greet_all(edit network, [0, 1, 2, 3])[0] == if round < 6 { [1] } else { [2] }
  }
}

test "a radio that's switched off and on again knows nobody" {
  var network = settled_diamond()
  network.set_power(0, none)
  expect network.greet(0) is none
  network.set_power(0, :battery)
  expect network.greet(0) is some(greeting) and greeting.two_way == [] and greeting.repeaters == []
}

test "a radio that's switched off and on again still has its favorite" {
  var network = diamond()
  network.set_power(1, :battery)
  network.favorites[0] = 2
  network.set_power(0, none)
  network.set_power(0, :battery)
  expect network.catch_up(Set()) == [[2], [0], [0], [1]]
}

test "a radio that stays on while its power changes keeps what it knows" {
  var network = settled_diamond()
  power = each(Power.all)
  network.set_power(0, power)
  expected = Greeting {
    sender: 0,
    power,
    one_way: [],
    unconfirmed: [],
    two_way: [1, 2],
    repeaters: [1],
  }

  expect network.greet(0) == Frozen.of(expected)
}

test "one repeat does the work of three" {
  var network = settled_diamond()
  expect network.send(0)
    == Spread { reached: Set.of([1, 2, 3]), repeats: [Repeat { repeater: 1, heard_from: 0 }] }
  expect repeaters_of(flood(network, 0)) == [1, 2, 3]
}

test "a repeater whose generator stops goes on repeating from its battery" {
  var network = settled_diamond()
  network.set_power(1, :battery)
  expect network.send(0).repeats == [Repeat { repeater: 1, heard_from: 0 }]
}

const home_count = 12

// A network, and the model's account of its real links and power. Each change is made to both.
type Trial { world: World, network: Network, rng: random.Rng }

// Makes many changes with greetings between them, which leaves the radios with stale beliefs.
fn Trial.stirred(seed: u32) -> Trial {
  var trial = Trial {
    world: World.new(home_count),
    network: Network.new(home_count),
    rng: random.new(seed),
  }

  for _ in 0..200 {
    trial.change()
    _ = trial.network.greet(trial.rng.below(home_count))
  }

  trial
}

// It has more links and willing radios than stirring leaves, so that favorites often matter.
fn Trial.with_favorites(seed: u32) -> Trial {
  var trial = Trial.stirred(seed)
  for _ in 0..12 { trial.improve() }
  trial.pick_favorites()
  trial
}

fn Trial.set_power(edit self, home: Id, power: Power?) {
  @world.powers[home] = power
  @network.set_power(home, power)
}

fn Trial.set_link(edit self, from: Id, to: Id, link: links.Link) {
  @world.set_link(from, to, link)
  @network.links.set(from, to, link)
}

// Makes one random change.
fn Trial.change(edit self) {
  from = @rng.below(home_count)
  to = @rng.below(home_count)
  if from == to or @rng.below(4) == 0 {
    power = model.draw_power(edit @rng)
    @set_power(from, power)
    return
  }

  link = model.draw_link(edit @rng)
  @set_link(from, to, link)
}

// `change` seldom does this by chance.
fn Trial.reverse_one_way_link(edit self) {
  one_way = @world.one_way_links()
  (from, to) = @rng.choice(one_way) else return
  @set_link(to, from, :one_way)
}

// Makes a random change that takes nothing away: a radio is on and willing, or a link is two-way.
fn Trial.improve(edit self) {
  from = @rng.below(home_count)
  to = @rng.below(home_count)
  if from == to or @rng.below(2) == 0 {
    power: Power? = if @rng.below(2) == 0 { :backup } else { :battery }
    @set_power(from, power)
    return
  }

  @set_link(from, to, :two_way)
}

// Gives each home a favorite among the radios that it hears, if there are any.
fn Trial.pick_favorites(edit self) {
  for home in @world.homes() {
    heard = @world.homes().filter(other => @world.hears(home, other))
    if @rng.choice(heard) is some(favorite) { @world.favorites[home] = favorite }
  }

  @network.favorites = @world.favorites
}

// The radios take their turns in a new order each round, as if their clocks drifted.
fn Trial.draw_rounds(edit self) -> List<List<Id>> {
  var order = @world.homes(), rounds = List<List<Id>>()
  for _ in 0..rounds_to_settle {
    @rng.shuffle(edit order)
    rounds.push(order)
  }

  rounds
}

fn Trial.play(edit self, rounds: [List<Id>]) -> List<List<Id>> {
  var appointed = List<List<Id>>()
  for order in rounds { appointed = greet_all(edit @network, order) }
  appointed
}

fn Trial.settle(edit self) -> List<List<Id>> {
  rounds = @draw_rounds()
  @play(rounds)
}

fn Trial.senders(self) -> List<Id> { @world.homes().filter(home => @world.is_on(home)) }

// The homes that rule 6 promises a message from `sender`.
fn Trial.promised(self, sender: Id) -> Set<Id> {
  @world.joined_to(sender, (from, to) => @world.is_two_way(from, to))
}

// When the order changes, a neighbor that works is silent if it had no turn between a radio's last
// two.
fn Trial.expect_right_after(self, rounds: [List<Id>], appointed: [List<Id>]) {
  for home, chosen in appointed {
    gaps = rounds.join([]).split_where(greeter => greeter == home).map(gap => copy gap)
    silent = @world.homes().filter(other => not gaps[gaps.size - 2].has(other))
    @world.expect_right_repeaters(home, chosen, silent)
  }
}

test "six rounds after any changes, the repeaters are right for the real links" (seed: u32) {
  var trial = Trial.stirred(seed)
  rounds = trial.draw_rounds()
  appointed = trial.play(rounds)
  trial.expect_right_after(rounds, appointed)

  // In a steady order, nobody that works is silent.
  for home, chosen in trial.play(rounds.last_items(1)) {
    trial.world.expect_right_repeaters(home, chosen)
  }
}

test "a favorite keeps the rules, and only changes its own home's choice" (seed: u32) {
  var trial = Trial.with_favorites(seed)
  rounds = trial.draw_rounds()
  with_all = trial.play(rounds)
  trial.expect_right_after(rounds, with_all)

  trial.network.favorites.retain((home, _) => home % 2 == 0)
  with_half = trial.play(rounds)
  trial.network.favorites.clear()
  for home, usual in trial.play(rounds) {
    expect with_half[home] == if home % 2 == 0 { with_all[home] } else { usual }
  }
}

// Says that the link was two-way at some point in `history`, or that it reversed twice. A link that
// keeps reversing can carry every greeting both ways, and then no radio could tell.
fn could_be_two_way(history: [World], a: Id, b: Id) -> Bool {
  var directions =
    history.filter(world => world.hears(a, b) or world.hears(b, a)).map(world => world.hears(a, b))
  directions.dedup()
  history.any(world => world.is_two_way(a, b)) or directions.size > 2
}

test "a one-way link never counts, however it appears, reverses or is cut" (seed: u32) {
  var trial = Trial.stirred(seed)
  _ = trial.settle()
  var history: List<World> = [trial.world]
  for _ in 0..10 {
    if trial.rng.below(2) == 0 { trial.change() } else { trial.reverse_one_way_link() }

    history.push(trial.world)
    for _ in 0..trial.rng.below(2 * home_count) {
      home = trial.rng.below(home_count)
      greeting = trial.network.greet(home) else continue

      // The first hop is to a repeater, and the second to a home that its greeting calls two-way.
      for other in greeting.repeaters + greeting.two_way {
        expect could_be_two_way(history, home, other)
      }

      for repeat in trial.network.send(home).repeats {
        expect could_be_two_way(history, repeat.heard_from, repeat.repeater)
      }
    }
  }
}

test "once the radios settle, a message reaches everyone on a willing two-way path" (seed: u32) {
  var trial = Trial.stirred(seed)
  appointed = trial.settle()
  for sender in trial.senders() {
    outcome = trial.network.send(sender)
    expect outcome.reached.has_all(trial.promised(sender))
    expect outcome.repeats.all(repeat => appointed[repeat.heard_from].has(repeat.repeater))
  }
}

// Settles the radios and plays eight more rounds, in which nothing fails. After every greeting,
// each message has to reach the homes that it was promised at the start.
fn Trial.expect_no_loss(edit self, improves_from_round: Int, batteries_turn_low: Bool) {
  _ = @settle()
  senders = @senders()
  promised = senders.map(sender => @promised(sender))
  var order = @world.homes(), low = Set<Id>()
  for round in 0..8 {
    @rng.shuffle(edit order)
    for home in order {
      if batteries_turn_low and @rng.below(4) == 0 { low.add(home) }
      if round >= improves_from_round and @rng.below(8) == 0 { @improve() }
      _ = @network.greet(home, low.has(home))
      for at, sender in senders { expect @network.send(sender).reached.has_all(promised[at]) }
    }
  }
}

test "while nothing fails, a message reaches everyone that it did before" (seed: u32) {
  var trial = Trial.stirred(seed)
  trial.expect_no_loss(improves_from_round: 0, batteries_turn_low: false)
}

test "batteries that turn low cost nobody a message, even as links and radios are added" (
  seed: u32,
) {
  var trial = Trial.stirred(seed)
  trial.expect_no_loss(improves_from_round: 2, batteries_turn_low: true)
}

test "favorites cost nobody a message, even as batteries turn low and links are added" (seed: u32) {
  var trial = Trial.with_favorites(seed)
  trial.expect_no_loss(improves_from_round: 2, batteries_turn_low: true)
}

test "once a failed radio has missed a greeting, nobody relies on it who needn't" (seed: u32) {
  var trial = Trial.with_favorites(seed)
  _ = trial.network.catch_up(Set())
  failed: Id = trial.rng.below(home_count)
  through_failed = trial.world.homes().map(home => trial.world.covered(home, [failed]))
  trial.set_power(failed, none)

  var low = Set<Id>()
  for turn in 0..rounds_to_settle * home_count {
    home = Id(turn % home_count)
    if trial.rng.below(3) == 0 { low.add(home) }
    if trial.network.greet(home, low.has(home)) is none or turn < failed { continue }
    within_reach = Set.of(trial.world.covered(home, trial.world.homes()))
    if within_reach.has_all(Set.of(through_failed[home])) {
      expect trial.network.send(home).reached.has_all(within_reach)
    }
  }
}

test "even with stale beliefs, only radios that flooding would use repeat, once each" (seed: u32) {
  var trial = Trial.stirred(seed)
  for sender in trial.senders() {
    in_reach = trial.world.joined_to(sender, (from, to) => trial.world.hears(to, from))
    flooded = flood(trial.network, sender)
    expect flooded.reached == in_reach
    expect repeaters_of(flooded).sorted()
      == in_reach.keys().filter(home => trial.world.is_willing(home)).sorted()

    outcome = trial.network.send(sender)
    repeated = repeaters_of(outcome)
    expect Set.of(repeated).size == repeated.size
    expect Set.of(repeaters_of(flooded)).has_all(Set.of(repeated))

    heard = trial.world.homes()
      .filter(home => (repeated + [sender]).any(from => trial.world.hears(home, from)))
    expect outcome.reached == Set.of(heard.filter(home => home != sender))
  }
}
