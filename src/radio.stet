// The rules that each radio follows. A radio knows nothing but what it has heard, and has no clock
// apart from its own greetings.
part radio_terms, radio_lemmas

import ./repeaters { Candidate, Id, Kind }

// A neighbor is forgotten when it has missed this many greetings in a row.
pub const missed_greetings_limit = 3

// What a radio runs on. One that's unwilling sends and receives, but never repeats.
pub type Power = backup | battery | unwilling

// Each neighbor is in one of three lists. That two radios have each heard the other isn't enough to
// make a link two-way, since a one-way link may have reversed in between. So each of them waits for
// an answer to a greeting in which it listed the other.
pub data Greeting {
  sender: Id,
  power: Power,
  is_low: Bool = false,   // The sender was on a low battery as it began.
  one_way: List<Id>,      // The sender hears these, but they don't list it.
  unconfirmed: List<Id>,  // These list the sender, but only as one-way.
  two_way: List<Id>,
  repeaters: List<Id>,
}

pub fn Greeting.lists(self, home: Id) -> Bool { @one_way.has(home) or @answers(home) }

// Whether the sender has heard a greeting in which `home` listed it.
pub fn Greeting.answers(self, home: Id) -> Bool { @unconfirmed.has(home) or @two_way.has(home) }

// Tells one message from another. Every copy of a message has the same one.
pub type MessageId = Size

pub data Neighbor {
  greeting: Frozen<Greeting>,
  age: Size,                // the times that this radio has greeted since it heard `greeting`
  is_behind: Bool = false,  // This radio has offered to reach more homes since then.
}

// This is asked as a radio greets, when those that it has heard since its previous greeting have an
// age of 1.
fn Neighbor.kind(self) -> Kind {
  if @age > 1 { return :silent }
  if @greeting.power == :backup { return :backup }
  if @greeting.is_low { :low_battery } else { :battery }
}

pub type Radio {
  pub readonly id: Id,
  pub power: Power,
  pub readonly neighbors: Map<Id, Neighbor> = Map(),
  pub readonly offer: Set<Id> = Set(),  // the homes that it would reach, as it last announced
  decided: Set<MessageId> = Set(),      // the messages that this radio won't transmit again
}
  // No decision is forgotten, so no message is transmitted twice.
  claim every method {
    every message in old @decided { @decided.has(message) }
  }

pub fn Radio.new(id: Id, power: Power) -> Radio { Radio { id, power } }

pub fn Radio.hear_greeting(edit self, greeting: Frozen<Greeting>) {
  claim @neighbors.get(greeting.sender) == Neighbor { greeting, age: 0 }
  claim every other: Id {
    other == greeting.sender or @neighbors.get(other) == (old @neighbors).get(other)
  }

  @neighbors[greeting.sender] = Neighbor { greeting, age: 0 }
}

// Call this once in each round. It forgets the neighbors that have missed too many greetings, and
// chooses the repeaters again from those that are left. `is_low` is whether it's on a low battery,
// which only matters to its neighbors' choices. `favorite` only matters to its own.
pub fn Radio.greet(edit self, is_low: Bool = false, favorite: Id? = none) -> Greeting {
  claim every other: Id {
    @neighbors.has(other)
      == ((old @neighbors).get(other) is some(neighbor) and neighbor.age < missed_greetings_limit)
  }

  claim every other, neighbor in @neighbors {
    neighbor.greeting == (old @neighbors)[other].greeting
      and neighbor.age == (old @neighbors)[other].age + 1
  }

  // The silent neighbors are just those that it hasn't heard since it last greeted.
  claim every other, _ in @neighbors { @is_silent(other) == ((old @neighbors)[other].age > 0) }

  claim result == @greeting(is_low, favorite) and result.is_low == is_low
  claim @could_say(result)

  @neighbors.retain((_, neighbor) => neighbor.age < missed_greetings_limit)
  offer = Set.of(@neighbors.keys().filter(other => @power != :unwilling and @answers_me(other)))
  has_news = not @offer.has_all(offer)
  @offer = offer
  for _, edit neighbor in @neighbors {
    neighbor.age += 1
    if has_news { neighbor.is_behind = true }
  }

  @greeting(is_low, favorite)
}

fn Radio.greeting(self, is_low: Bool, favorite: Id?) -> Greeting {
  claim result.sender == @id and result.power == @power and result.is_low == is_low
  claim @has_right_lists(result)
  claim @covers_all(result.repeaters)
  claim @needs_each(result.repeaters)

  // Nobody is appointed who has refused, or who isn't known to hear the appointment.
  claim every repeater in result.repeaters { @could_appoint(repeater) }

  heard = @neighbors.keys().sorted()
  one_way = heard.filter(other => not @is_listed_by(other))
  unconfirmed = heard.filter(other => @is_listed_by(other) and not @answers_me(other))
  two_way = heard.filter(other => @answers_me(other))
  candidates = @candidates(two_way)
  chosen = repeaters.choose(candidates, favorite)
  appointed = chosen.map(repeater => repeater.id)
  proof choice_carries_over(self, candidates, chosen, appointed)
  Greeting {
    sender: @id,
    power: @power,
    is_low,
    one_way,
    unconfirmed,
    two_way,
    repeaters: appointed,
  }
}

// Call this as the radio sends a message of its own, so that it doesn't repeat the echo.
pub fn Radio.send(edit self, message: MessageId) {
  claim @decided.has(message)

  @decided.add(message)
}

// Returns whether to repeat a message that was just heard from `transmitter`.
//
// The first copy from a transmitter that considered this radio decides. If it left this radio out,
// its own repeaters cover all of this radio's neighbors, so a later request would add nothing. One
// that chose before it knew of the link, or of those neighbors, gives no such assurance.
pub fn Radio.hear_message(edit self, message: MessageId, transmitter: Id) -> Bool {
  claim result
    == (not (old @decided).has(message)
      and @power != :unwilling
      and @is_two_way(transmitter)
      and @neighbors[transmitter].greeting.repeaters.has(@id))
  claim @decided.has(message) == ((old @decided).has(message) or @was_considered_by(transmitter))

  if @decided.has(message) or not @answers_me(transmitter) { return false }
  neighbor = @neighbors[transmitter]
  is_asked = neighbor.greeting.repeaters.has(@id)
  if is_asked or (neighbor.greeting.two_way.has(@id) and not neighbor.is_behind) {
    @decided.add(message)
  }

  is_asked and @power != :unwilling
}

fn Radio.is_listed_by(self, other: Id) -> Bool {
  @neighbors.get(other) is some(neighbor) and neighbor.greeting.lists(@id)
}

fn Radio.answers_me(self, other: Id) -> Bool {
  claim result == @is_two_way(other)

  @neighbors.get(other) is some(neighbor) and neighbor.greeting.answers(@id)
}

fn Radio.candidates(self, two_way: [Id]) -> List<Candidate> {
  proved require every other: Id { two_way.has(other) == @is_two_way(other) }
  proved require two_way.all_distinct(other => other)
  claim result.all_distinct(candidate => candidate.id)
  claim every candidate in result { @is_described_by(candidate) }
  claim every id in two_way {
    @neighbors[id].greeting.power == :unwilling or any candidate in result { candidate.id == id }
  }

  nearby = Set.of(two_way)
  two_way.filter(id => @neighbors[id].greeting.power != :unwilling).map(id => {
    neighbor = @neighbors[id]
    Candidate {
      id,
      kind: neighbor.kind(),
      reaches: neighbor.greeting.two_way.filter(home => home != @id and not nearby.has(home)),
    }
  })
}
