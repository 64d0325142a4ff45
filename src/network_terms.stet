// The terms that the network's claims are written in.
part of network

spec fn Network.is_on(self, home: Id) -> Bool { home < @radios.size and @radios[home] is not none }

pub spec fn Network.is_willing(self, home: Id) -> Bool {
  home < @radios.size and @radios[home] is some(running) and running.power != :unwilling
}

spec fn Network.hears(self, listener: Id, transmitter: Id) -> Bool {
  @is_on(listener) and @is_on(transmitter) and @links.is_heard(transmitter, listener)
}

// Says that `listener` hears `transmitter`, and believes that the link is two-way.
spec fn Network.trusts(self, listener: Id, transmitter: Id) -> Bool {
  @hears(listener, transmitter)
    and @radios[listener] is some(running)
    and running.is_two_way(transmitter)
}

// Says that `listener` is willing, and has been appointed by a `transmitter` that it trusts.
spec fn Network.is_asked(self, listener: Id, transmitter: Id) -> Bool {
  @trusts(listener, transmitter)
    and @is_willing(listener)
    and @radios[listener] is some(running)
    and running.neighbors[transmitter].greeting.repeaters.has(running.id)
}

// Says that `listener` hears `transmitter`, and takes a copy from it as the last word.
spec fn Network.was_considered(self, listener: Id, transmitter: Id) -> Bool {
  @hears(listener, transmitter)
    and @radios[listener] is some(running)
    and running.was_considered_by(transmitter)
}

spec fn Network.has_decided(self, home: Id, message: MessageId) -> Bool {
  home < @radios.size and @radios[home] is some(running) and running.has_decided(message)
}

spec fn Network.is_same_but_for_messages(self, other: Network) -> Bool {
  identical(@links, other.links)
    and @radios.size == other.radios.size
    and every home in 0..@radios.size {
      match @radios[home] {
        some(now) => other.radios[home] is some(before)
          and now.id == before.id
          and now.power == before.power
          and identical(now.neighbors, before.neighbors)
          and identical(now.offer, before.offer)
        none => other.radios[home] is none
      }
    }
}

// The radios that transmitted a message, in order.
pub spec fn Spread.transmitters(self, sender: Id) -> [Id] {
  [sender] + @repeats.map(repeat => repeat.repeater)
}

// Says that nobody transmits twice, and that each after the first is willing and has heard an
// earlier one.
pub spec fn Network.is_chain(self, transmitters: [Id]) -> Bool {
  transmitters.all_distinct(home => home) and every at in 1..transmitters.size {
    @is_willing(transmitters[at])
      and any earlier in 0..at { @hears(transmitters[at], transmitters[earlier]) }
  }
}

// Says that `reached` is just the homes that hear one of the transmitters, apart from the sender.
pub spec fn Network.is_reach_of(self, transmitters: [Id], sender: Id, reached: Set<Id>) -> Bool {
  every home: Id {
    reached.has(home) == (home != sender and any from in transmitters { @hears(home, from) })
  }
}

// Says that a message could spread this way over the real links.
pub spec fn Network.is_possible(self, sender: Id, spread: Spread) -> Bool {
  @is_chain(spread.transmitters(sender))
    and @is_reach_of(spread.transmitters(sender), sender, spread.reached)
}

spec fn Network.is_two_way(self, a: Id, b: Id) -> Bool { @hears(a, b) and @hears(b, a) }

// Says that `far` is really two hops from `home`, and that `repeater` is willing and joins them.
spec fn Network.covers(self, home: Id, repeater: Id, far: Id) -> Bool {
  @is_willing(repeater)
    and @is_two_way(home, repeater)
    and @is_two_way(repeater, far)
    and far != home
    and not @is_two_way(home, far)
}

// Says that the radios trust just the links that are really two-way, and that each home two hops
// from a radio is covered by a repeater that knows of its appointment.
pub spec fn Network.is_caught_up(self) -> Bool {
  (every a: Id, b: Id { @trusts(a, b) == @is_two_way(a, b) })
    and every home: Id, neighbor: Id, far: Id {
      if @covers(home, neighbor, far) {
        any repeater: Id { @covers(home, repeater, far) and @is_asked(repeater, home) }
      }
    }
}

// Says that each hop of `path` is two-way, and that the radios between its ends are willing.
spec fn Network.is_path(self, path: [Id]) -> Bool {
  (every at in 1..path.size { @is_two_way(path[at - 1], path[at]) })
    and every at in 1..path.size - 1 { @is_willing(path[at]) }
}

spec fn Network.is_joined(self, sender: Id, home: Id) -> Bool {
  home != sender and any path: List<Id> {
    @is_path(path) and path.first() == sender and path.last() == home
  }
}

// Says that whoever the first `count` transmitters asked to repeat did so, unless an earlier copy
// had decided it.
spec fn Network.are_requests_met(self, transmitters: [Id], count: Int) -> Bool {
  every turn in 0..min(count, transmitters.size) {
    every home: Id {
      if @is_asked(home, transmitters[turn]) {
        transmitters.has(home) or any earlier in 0..turn { @trusts(home, transmitters[earlier]) }
      }
    }
  }
}

// What `listener` remembers of the last greeting from `sender`.
spec fn Network.heard(self, listener: Id, sender: Id) -> Neighbor? {
  if listener < @radios.size and @radios[listener] is some(running) {
    running.neighbors.get(sender)
  } else {
    none
  }
}

// Says that the links and each radio's power are the same.
spec fn Network.has_same_setup(self, other: Network) -> Bool {
  identical(@links, other.links)
    and @radios.size == other.radios.size
    and every home in 0..@radios.size { @radios[home]?.power == other.radios[home]?.power }
}

// Says that this is `before`, once `home` has aged its neighbors and all who hear it have heard
// `greeting`.
spec fn Network.is_after_greeting(
  self,
  before: Network,
  home: Id,
  greeting: Frozen<Greeting>,
) -> Bool {
  @has_same_setup(before)
    and (home < @radios.size and @radios[home] is some(sender) and sender.could_say(greeting))
    and (every other: Id {
      match @heard(home, other) {
        some(now) => before.heard(home, other) is some(was)
          and was.age < radio.missed_greetings_limit
          and now.greeting == was.greeting
          and now.age == was.age + 1
        none =>
          not (before.heard(home, other) is some(was) and was.age < radio.missed_greetings_limit)
      }
    })
    and every a: Id, b: Id {
      a == home
        or @heard(a, b)
          == if b == home and @hears(a, home) {
            Neighbor { greeting, age: 0 }
          } else {
            before.heard(a, b)
          }
    }
}
