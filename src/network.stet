// The simulated network, which carries what each radio transmits to those that can hear it.
part network_terms, network_lemmas, network_catching_up

import ./links { Links }
import ./radio { Greeting, MessageId, Neighbor, Power, Radio }
import ./repeaters { Id }

// The rounds of greetings that it takes every radio to catch up with a change. After a radio has
// missed its limit of greetings from a neighbor, it takes a round to tell that neighbor, one for
// that neighbor to tell the others, and one for them to appoint new repeaters.
pub const rounds_to_settle = radio.missed_greetings_limit + 3

pub type Network {
  pub links: Links,
  pub favorites: Map<Id, Id> = Map(),  // by home, since a radio forgets all when it goes off
  radios: List<Radio?>,                // none for a radio that's off
  messages_sent: MessageId = 0,
}
  claim every home, slot in @radios {
    if slot is some(running) { running.id == home }
  }

  // No radio can mistake a new message for one that it has seen.
  claim every slot in @radios {
    if slot is some(running) {
      every message: MessageId {
        if running.has_decided(message) { message < @messages_sent }
      }
    }
  }

pub data Repeat { repeater: Id, heard_from: Id }

// Where a message got to. `reached` leaves out its sender.
pub data Spread { reached: Set<Id> = Set(), repeats: List<Repeat> = [] }

// Every radio is off, and there are no links.
pub fn Network.new(home_count: Size) -> Network {
  Network { links: Links.new(home_count), radios: List.filled_by(home_count, _ => none) }
}

// A power of none switches the radio off, and it forgets all that it knew.
pub fn Network.set_power(edit self, home: Id, power: Power?) {
  claim @power(home) == power
  claim if (old self).power(home) == power { identical(self, old self) }

  // A radio that stays on keeps what it knows, and one that has just come on knows nobody.
  claim if @radios[home] is some(now) {
    match (old @radios)[home] {
      some(before) => now.is_same_but_for_power(before)
      none => now.id == home and now.neighbors.is_empty()
    }
  }

  claim identical(@links, old @links) and @radios.size == (old @radios).size
  claim every other in 0..@radios.size {
    other == home or identical(@radios[other], (old @radios)[other])
  }

  source = power else {
    @radios[home] = none
    return
  }

  if edit @radios[home] is some(running) {
    running.power = source
  } else {
    @radios[home] = Radio.new(home, source)
  }
}

// Has a radio greet all who can hear it. Returns none if it's off.
pub fn Network.greet(edit self, home: Id, is_low: Bool = false) -> Frozen<Greeting>? {
  claim (result is not none) == (old self).is_on(home)
  claim match result {
    some(greeting) => @is_after_greeting(old self, home, greeting) and greeting.is_low == is_low
    none => identical(self, old self)
  }

  // Once the radios have settled, they're caught up after every turn, whichever of them are low.
  claim if (old self).is_settled(home) {
    @is_settled((home + 1) % @radios.size) and @is_caught_up()
  } by {
    settled_radios_stay_so(old self, self, home, result)
  }

  edit sender = @radios[home] else return none
  greeting = Frozen.of(sender.greet(is_low, @favorites.get(home)))
  spec greeted = self
  listeners = @links.listeners_of(home)
  for at, listener in listeners {
    invariant @has_same_setup(old self) and identical(@radios[home], greeted.radios[home])
    invariant every a: Id, b: Id {
      @heard(a, b)
        == if b == home and @is_on(a) and listeners[..at].has(a) {
          Neighbor { greeting, age: 0 }
        } else {
          greeted.heard(a, b)
        }
    }

    if edit @radios[listener] is some(running) { running.hear_greeting(greeting) }
  }

  greeting
}

// Has the radios greet in turn for long enough to catch up, whatever they believed before. Returns
// each one's repeaters. `low` has the radios that are on a low battery.
pub fn Network.catch_up(edit self, low: Set<Id>) -> List<List<Id>> {
  claim @is_caught_up() and @has_same_setup(old self)
  claim @radios.is_empty() or @is_settled(0)
  claim Network.greet.calls.size == 6 * @radios.size
  claim before Network.greet(_, home, is_low) { is_low == low.has(home) }

  home_count = @radios.size
  var appointed = List.filled(home_count, List<Id>())
  for round in 0..rounds_to_settle {
    invariant @has_same_setup(old self) and @has_progress(turns_had(home_count, round, 0))
    invariant Network.greet.calls.size == round * home_count

    for home in 0..home_count {
      invariant @has_same_setup(old self) and @has_progress(turns_had(home_count, round, home))
      invariant Network.greet.calls.size == round * home_count + home

      spec before = self
      spec turns = turns_had(home_count, round, home)
      if @greet(home, low.has(home)) is some(greeting) {
        proof greeting_makes_progress(before, self, home, greeting, turns)
        appointed[home] = greeting.repeaters.sorted()
      }

      prove turns_had(home_count, round, home + 1) == turns.with_item_at(home, round + 1)
    }

    prove turns_had(home_count, round, home_count) == turns_had(home_count, round + 1, 0)
  }

  proof six_turns_are_enough(self, turns_had(home_count, rounds_to_settle, 0))
  appointed
}

// Returns none if the radio is off.
pub fn Network.power(self, home: Id) -> Power? { @radios[home]?.power }

pub fn Network.home_count(self) -> Size { @radios.size }

// What the running radios know of their neighbors and have offered them, which is all that
// greetings can change.
pub fn Network.knowledge(self) -> List<(Map<Id, Neighbor>, Set<Id>)> {
  @radios.filter_map(slot => slot.map(running => (running.neighbors, running.offer)))
}

// Sends a message, which each radio repeats or not by its own rules. The radios share one channel,
// so they transmit one at a time, in the order that they decided to.
pub fn Network.send(edit self, sender: Id) -> Spread {
  require @power(sender) is not none
  claim (old self).is_possible(sender, result)
  claim @is_same_but_for_messages(old self)
  claim every next: Int {
    if (old self).is_settled(next) { @is_settled(next) }
  }

  // Once the radios have caught up, it reaches everyone on a two-way path through willing radios.
  claim if (old self).is_caught_up() {
    every home: Id {
      if (old self).is_joined(sender, home) { result.reached.has(home) }
    }
  }

  message = @messages_sent
  @messages_sent += 1
  edit origin = @radios[sender] else panic("the sender's radio is on")
  origin.send(message)
  var outcome = Spread {}, queue: List<Id> = [sender], turn = 0
  while turn < queue.size {
    invariant 0 <= turn <= queue.size and queue == outcome.transmitters(sender)
    invariant @is_same_but_for_messages(old self)
    invariant (old self).is_chain(queue)
    invariant (old self).is_reach_of(queue[..turn], sender, outcome.reached)
    invariant every home in queue { @has_decided(home, message) }
    invariant every home: Id {
      if @has_decided(home, message) {
        home == sender or any from in queue[..turn] { (old self).trusts(home, from) }
      }
    }

    invariant (old self).are_requests_met(queue, turn)

    transmitter = queue[turn]
    reception = @transmit(message, transmitter)
    outcome.reached.extend(reception.heard_by.filter(home => home != sender))
    outcome.repeats.append(reception.repeaters.map(repeater => Repeat {
      repeater,
      heard_from: transmitter,
    }))

    queue.append(reception.repeaters)
    turn += 1
  }

  proof joined_homes_hear(old self, queue)
  prove every next: Int {
    if (old self).is_settled(next) { @is_settled(next) }
  } by {
    messages_keep_progress(old self, self, turns_had(@radios.size, 6, next))
  }

  outcome
}

// Who heard one transmission, and which of them decided to repeat it.
data Reception { heard_by: List<Id> = [], repeaters: List<Id> = [] }

// Nothing here stops a radio from repeating twice. That's up to its own rules.
fn Network.transmit(edit self, message: MessageId, transmitter: Id) -> Reception {
  proved require @is_on(transmitter) and message < @messages_sent
  claim @is_same_but_for_messages(old self)
  claim every home: Id {
    result.heard_by.has(home) == (old self).hears(home, transmitter)
  }

  claim result.repeaters.all_distinct(home => home)
  claim every home: Id {
    result.repeaters.has(home)
      == ((old self).is_asked(home, transmitter) and not (old self).has_decided(home, message))
  }

  claim every home: Id {
    @has_decided(home, message)
      == ((old self).has_decided(home, message) or (old self).was_considered(home, transmitter))
  }

  var reception = Reception {}
  listeners = @links.listeners_of(transmitter)
  for at, listener in listeners {
    invariant @is_same_but_for_messages(old self)
    invariant every home: Id {
      reception.heard_by.has(home) == (listeners[..at].has(home) and (old self).is_on(home))
    }

    invariant every home: Id {
      reception.repeaters.has(home)
        == (listeners[..at].has(home)
          and (old self).is_asked(home, transmitter)
          and not (old self).has_decided(home, message))
    }

    invariant every home: Id {
      @has_decided(home, message)
        == ((old self).has_decided(home, message)
          or (listeners[..at].has(home) and (old self).was_considered(home, transmitter)))
    }

    edit running = @radios[listener] else continue
    reception.heard_by.push(listener)
    if running.hear_message(message, transmitter) { reception.repeaters.push(listener) }
  }

  reception
}
