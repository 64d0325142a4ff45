// The simulated network, which carries what each radio transmits to those that can hear it.
import ./links { Links }
import ./radio { Greeting, MessageId, Neighbor, Power, Radio }
import ./repeaters { Id }

// The rounds of greetings that it takes every radio to catch up with a change. After a radio has
// missed its limit of greetings from a neighbor, it takes a round to tell that neighbor, one for
// that neighbor to tell the others, and one for them to appoint new repeaters.
pub const rounds_to_settle = radio.missed_greetings_limit + 3

pub type Network {
  pub links: Links,
  radios: List<Radio?>,  // none for a radio that's off
  messages_sent: MessageId = 0,
}

pub data Repeat { repeater: Id, heard_from: Id }

// Where a message got to. `reached` leaves out its sender.
pub data Spread { reached: Set<Id>, repeats: List<Repeat> }

// What a radio does when a transmission arrives.
type Reaction = ignores | listens | repeats

// Every radio is off, and there are no links.
pub fn Network.new(home_count: Size) -> Network {
  Network { links: Links.new(home_count), radios: List.filled_by(home_count, _ => none) }
}

// A power of none switches the radio off, and it forgets all that it knew.
pub fn Network.set_power(edit self, home: Id, power: Power?) {
  claim @power(home) == power

  // A radio that stays on keeps what it knows, and one that has just come on knows nobody.
  claim if @radios[home] is some(now) {
    match (old @radios)[home] {
      some(before) => now.is_same_but_for_power(before)
      none => now.id == home and now.neighbors.is_empty()
    }
  }

  claim identical(@links, old @links) and @radios.size == (old @radios).size
  claim every other in 0..@radios.size {
    other == home or identical(@radios[other], (old @radios)[other])
  }

  source = power else {
    @radios[home] = none
    return
  }

  if edit @radios[home] is some(running) {
    running.power = source
  } else {
    @radios[home] = Radio.new(home, source)
  }
}

// Has a radio greet all who can hear it. Returns none if it's off.
pub fn Network.greet(edit self, home: Id) -> Frozen<Greeting>? {
  edit sender = @radios[home] else return none
  greeting = Frozen.of(sender.greet())
  for listener in @links.listeners_of(home) {
    if edit @radios[listener] is some(running) { running.hear_greeting(greeting) }
  }

  greeting
}

// Returns none if the radio is off.
pub fn Network.power(self, home: Id) -> Power? { @radios[home]?.power }

// What the running radios know of their neighbors, which is all that greetings can change.
pub fn Network.knowledge(self) -> List<Map<Id, Neighbor>> {
  @radios.filter_map(running => running?.neighbors)
}

// Sends a message, which each radio repeats or not by its own rules.
pub fn Network.send(edit self, sender: Id) -> Spread {
  require @power(sender) is not none

  message = @messages_sent
  @messages_sent += 1
  edit origin = @radios[sender] else panic("the sender's radio is on")
  origin.send(message)
  spread(@links, sender, (listener, transmitter) => {
    edit running = @radios[listener] else return :ignores
    if running.hear_message(message, transmitter) { :repeats } else { :listens }
  })
}

// Says where a message would get to if every willing radio repeated it once.
pub fn Network.flood(self, sender: Id) -> Spread {
  @flood_with(sender, two_way_only: false, includes_unwilling: false)
}

fn Network.flood_with(self, sender: Id, two_way_only: Bool, includes_unwilling: Bool) -> Spread {
  var transmitted = Set.of([sender])
  spread(@links, sender, (listener, transmitter) => {
    power = @power(listener) else return :ignores
    if two_way_only and not @links.carries(listener, transmitter) { return :ignores }
    is_willing = includes_unwilling or power != :unwilling
    if is_willing and transmitted.add(listener) { :repeats } else { :listens }
  })
}

// The radios share one channel, so they transmit one at a time, in the order that they decided to.
// Nothing here stops a radio from repeating twice. That's up to `react`.
fn spread(links: Links, sender: Id, react: fn(Id, Id) -> Reaction) -> Spread {
  var outcome = Spread { reached: Set(), repeats: [] }, waiting = Deque<Id>()
  waiting.push_back(sender)
  while waiting.pop_front() is some(transmitter) {
    for listener in links.listeners_of(transmitter) {
      reaction = react(listener, transmitter)
      if reaction != :ignores and listener != sender { outcome.reached.add(listener) }
      if reaction == :repeats {
        outcome.repeats.push(Repeat { repeater: listener, heard_from: transmitter })
        waiting.push_back(listener)
      }
    }
  }

  outcome
}

// Why a home missed a message.
pub table Miss     | explanation: Str {
  off              | "radio is off"
  not_caught_up    | "the radios hadn't caught up with a change"
  one_way          | "beyond a one-way link"
  beyond_unwilling | "beyond an unwilling radio"
  out_of_reach     | "out of reach"
}

// Lists the homes that a message from `sender` didn't reach, each with the least that stood in
// the way.
pub fn Network.misses(self, sender: Id, reached: Set<Id>) -> List<(Id, Miss)> {
  by_two_way = @flood_with(sender, two_way_only: true, includes_unwilling: false).reached
  by_willing = @flood(sender).reached
  by_anyone = @flood_with(sender, two_way_only: false, includes_unwilling: true).reached
  var missed = List<(Id, Miss)>()
  for home, running in @radios {
    if home == sender or reached.has(home) { continue }
    reason: Miss = if running is none {
      :off
    } else if by_two_way.has(home) {
      :not_caught_up
    } else if by_willing.has(home) {
      :one_way
    } else if by_anyone.has(home) {
      :beyond_unwilling
    } else {
      :out_of_reach
    }

    missed.push((home, reason))
  }

  missed
}
