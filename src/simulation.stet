// The clock that plays a scenario's greetings and events, and records what happens.
import ./airtime
import ./flooding
import ./history { Delivery, Entry, Happening, History, Tally }
import ./misses
import ./neighborhood { Drop, Neighborhood, end_of_time }
import ./network { Network, Spread }
import ./repeaters { Id }
import ./scenario { Action, Scenario }
import ./supply { LowMark }

// The time between one greeting from a radio and its next.
pub type Interval = Duration where it >= 1s, "has to be at least 1s"

pub fn run(plan: Scenario, interval: Interval, low_at: LowMark) -> History {
  // The greetings are played up to each event's time before it happens.
  claim before Simulation.act(_, time, _) {
    last Simulation.greet_until(_, until) returned _ and until == time
  }

  var simulation = Simulation.new(plan, interval, low_at)
  first_repeaters = simulation.appointed
  for event in plan.events {
    simulation.greet_until(event.time)
    simulation.act(event.time, event.action)
  }

  // With no charges, a replay would have the same radios on, and so show nothing new.
  charges = simulation.neighborhood.charges()
  flooded: flooding.Outcome? = if charges.is_empty() { none } else { flooding.replay(plan, low_at) }
  History {
    first_repeaters,
    entries: take simulation.entries,
    greeting_bytes: simulation.greeting_bytes,
    charges,
    flooded,
  }
}

// The radios take turns to greet, in the order of their ids and spaced evenly over each interval.
type Simulation {
  neighborhood: Neighborhood,
  interval: Interval,
  appointed: List<List<Id>>,  // each radio's repeaters, as it last announced them
  turns_taken: i128 = 0,
  entries: List<Entry> = [],
  greeting_bytes: i128 = 0,
}
  claim @turns_taken >= 0

// The radios have been on for a while when the clock starts, so they already have their repeaters.
fn Simulation.new(plan: Scenario, interval: Interval, low_at: LowMark) -> Simulation {
  claim result.neighborhood.network.is_caught_up()

  var neighborhood = Neighborhood.new(plan, low_at)
  appointed = neighborhood.catch_up()
  Simulation { neighborhood, interval, appointed }
}

fn Simulation.turns_per_round(self) -> i128 { @appointed.size }

// When a turn to greet comes, in microseconds. The first turn is number 0. Only the result is
// rounded, so that the times never drift.
spec fn Simulation.micros_at(self, turn: Int) -> Int {
  if @appointed.is_empty() { 0 } else { turn * @interval.micros() / @appointed.size }
}

// Says that the turn's time fits in a Duration.
spec fn Simulation.can_time(self, turn: Int) -> Bool { @micros_at(turn) <= end_of_time.micros() }

spec fn Simulation.has_schedule_of(self, other: Simulation) -> Bool {
  @interval == other.interval and @appointed.size == other.appointed.size
}

// A greeting that's due exactly at `time` waits, so it comes after the events at that time.
fn Simulation.greet_until(edit self, time: Duration) {
  // No turn before `time` is left out, and no later one is taken.
  claim @appointed.is_empty() or @micros_at(@turns_taken) >= time.micros()
  claim @turns_taken == old @turns_taken or @micros_at(@turns_taken - 1) < time.micros()
  claim @has_schedule_of(old self)

  interval = i128(@interval.micros())
  due = (i128(time.micros()) * @turns_per_round() + interval - 1) / interval
  while due - @turns_taken > 2 * @turns_per_round() { @take_round(due) }
  while @turns_taken < due { _ = @take_turn() }
}

// If a round teaches the radios nothing, every round will be the same until the next event, or
// until a battery drops. Those are counted and not played, so that a quiet year takes no longer
// than a quiet hour.
fn Simulation.take_round(edit self, due: i128) {
  proved require @turns_taken + @appointed.size <= due and @can_time(due - 1)
  require not @appointed.is_empty()
  claim old @turns_taken <= @turns_taken <= due and @has_schedule_of(old self)

  // The batteries have listened through the rounds that were skipped, too.
  claim @neighborhood.time() == @micros_at(@turns_taken - 1)

  knowledge_before = @neighborhood.network.knowledge()
  entries_before = @entries.size
  var bytes = List.filled(@appointed.size, Size(0))
  for turn in 0..@appointed.size {
    invariant @turns_taken == old @turns_taken + turn and @has_schedule_of(old self)
    invariant turn == 0 or @neighborhood.time() == @micros_at(@turns_taken - 1)

    home = @next_to_greet()
    bytes[home] = @take_turn()
  }

  if @neighborhood.network.knowledge() != knowledge_before or @entries.size != entries_before {
    return
  }

  rounds_left = Size((due - @turns_taken) / @turns_per_round())
  proof rounds_take_intervals(self, @turns_taken - 1, rounds_left)
  quiet_rounds = i128(@neighborhood.skip_rounds(rounds_left, @interval, bytes))
  @turns_taken += quiet_rounds * @turns_per_round()
  @greeting_bytes += quiet_rounds * bytes.sum()
}

proof fn rounds_take_intervals(simulation: Simulation, turn: Int, rounds: Int) {
  require turn >= 0 and rounds >= 0 and not simulation.appointed.is_empty()
  claim simulation.micros_at(turn + rounds * simulation.appointed.size)
    == simulation.micros_at(turn) + rounds * simulation.interval.micros()
}

fn Simulation.next_to_greet(self) -> Id { Id(@turns_taken % @turns_per_round()) }

// Returns how many bytes the radio transmitted.
fn Simulation.take_turn(edit self) -> Size {
  proved require @can_time(@turns_taken)
  claim @turns_taken == old @turns_taken + 1 and @has_schedule_of(old self)

  // The radio whose turn it is greets, and no other.
  claim Network.greet.calls.size == 1
  claim before Network.greet(_, greeter, _) { greeter == old @turns_taken % (old @appointed).size }
  claim before Network.greet(_, greeter, is_low) {
    last Neighborhood.is_low(_, asked) returned answer and asked == greeter and answer == is_low
  }

  // Every battery pays for listening until the turn, and the greeter's pays for its greeting too.
  claim @neighborhood.time() == @micros_at(old @turns_taken)
  claim any Network.greet(_, _, _) returned sent {
    result == match sent {
      some(greeting) => airtime.greeting_bytes(greeting)
      none => 0
    }
  }

  claim every home in 0..@neighborhood.home_count() {
    bytes = if home == old @turns_taken % @appointed.size { result } else { 0 }
    listening = @neighborhood.time() - (old @neighborhood).time()
    @neighborhood.has_spent(old @neighborhood, home, listening + neighborhood.drain_of(bytes))
  }

  // Apart from batteries that have dropped by then, what it reports is the appointment of the radio
  // whose turn it is, at that turn's time.
  claim (old @entries).size <= @entries.size
  claim every entry in @entries[(old @entries).size..] {
    match entry.happening {
      :appointed(home, _, _) => entry.time.micros() == @micros_at(old @turns_taken)
        and home == old @turns_taken % @appointed.size
      :dropped(_, _) => entry.time.micros() <= @micros_at(old @turns_taken)
      else => false
    }
  }

  home = @next_to_greet()
  time = 1us * Int(@turns_taken * i128(@interval.micros()) / @turns_per_round())
  @turns_taken += 1
  @record(@neighborhood.listen_until(time))
  greeting = @neighborhood.greet(home) else return 0
  bytes = airtime.greeting_bytes(greeting)
  @greeting_bytes += bytes

  chosen = greeting.repeaters.sorted()
  if chosen != @appointed[home] {
    before = replace(edit @appointed[home], chosen)
    @entries.push(Entry { time, happening: :appointed(home, chosen, before) })
  }

  @record(@neighborhood.pay_to_transmit(home, bytes))
  bytes
}

fn Simulation.act(edit self, time: Duration, action: Action) {
  // Every battery pays for listening until the event, and then for its part in any message.
  spec listening = time.micros() - (old @neighborhood).time()
  claim @neighborhood.time() == time.micros()
  claim if Simulation.deliver never called {
    every home in 0..@neighborhood.home_count() {
      match action {
        :change(:set_charge(charged, charge)) if charged == home =>
          @neighborhood.charge(home) == :left(charge)
        else => @neighborhood.has_lost(old @neighborhood, home, listening)
      }
    }
  }

  claim every Simulation.deliver(_, sender, text) returned delivery {
    every home in 0..@neighborhood.home_count() {
      share = neighborhood.share_of(home, sender, delivery.repeats, text)
      @neighborhood.has_spent(old @neighborhood, home, listening + share)
    }
  }

  @record(@neighborhood.listen_until(time))
  var drops = List<Drop>()
  happening: Happening = match action {
    :change(change) => {
      drops = @neighborhood.apply(change)
      if change is :set_power(home, none) { @appointed[home].clear() }
      :changed(change)
    }
    :send(sender, text) if @neighborhood.network.power(sender) is none => :not_sent(sender, text)
    :send(sender, text) => {
      delivery = @deliver(sender, text)
      drops = @neighborhood.pay_for_message(sender, delivery.repeats, text)
      :sent(sender, text, delivery)
    }
    :wait => return
  }

  @entries.push(Entry { time, happening })
  @record(drops)
}

fn Simulation.record(edit self, drops: [Drop]) {
  claim @entries == old @entries + drops.map(entry_for)
  claim @has_schedule_of(old self)

  for drop in drops {
    if drop.level == :flat { @appointed[drop.home].clear() }
    @entries.push(entry_for(drop))
  }
}

fn entry_for(drop: Drop) -> Entry {
  Entry { time: drop.time, happening: :dropped(drop.home, drop.level) }
}

fn Simulation.deliver(edit self, sender: Id, text: Str) -> Delivery {
  // A message never takes more airtime than flooding it would.
  claim result.by_repeaters.bytes <= result.by_flooding.bytes

  // Both count every transmission, the first included.
  claim result.by_repeaters.bytes == (1 + result.repeats.size) * airtime.message_bytes(text)
  claim result.by_flooding.bytes
    == (1 + flooding.flood(old @neighborhood.network, sender).repeats.size)
      * airtime.message_bytes(text)

  flood = flooding.flood(@neighborhood.network, sender)
  spread = @neighborhood.send(sender)
  proof flooding.flooding_repeats_most(old @neighborhood.network, sender, spread, flood)
  Delivery {
    misses: misses.explain(@neighborhood.network, sender, spread.reached, flood.reached),
    by_repeaters: @tally(spread, text),
    by_flooding: @tally(flood, text),
    repeats: spread.repeats,
  }
}

fn Simulation.tally(self, spread: Spread, text: Str) -> Tally {
  Tally {
    reached: spread.reached.size,
    repeats: spread.repeats.size,
    battery_repeats: spread.repeats.count(
      repeat => @neighborhood.network.power(repeat.repeater) == :battery
    ),
    bytes: (1 + spread.repeats.size) * airtime.message_bytes(text),
  }
}
