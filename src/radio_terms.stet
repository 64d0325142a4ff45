// The terms that a radio's claims are written in.
part of radio

// Says that this is `other`, with all that it knows and has decided, but perhaps on other power.
pub spec fn Radio.is_same_but_for_power(self, other: Radio) -> Bool {
  identical(self, Radio { ..other, power: @power })
}

pub spec fn Radio.has_decided(self, message: MessageId) -> Bool { @decided.has(message) }

// Says that this radio hears `other`, whose last greeting says that it knows so.
pub spec fn Radio.is_two_way(self, other: Id) -> Bool {
  @neighbors.get(other) is some(neighbor)
    and (neighbor.greeting.unconfirmed.has(@id) or neighbor.greeting.two_way.has(@id))
}

// Says that `other` has appointed this radio, or left it out knowing all the homes that it reaches.
pub spec fn Radio.was_considered_by(self, other: Id) -> Bool {
  @is_two_way(other)
    and (@neighbors[other].greeting.repeaters.has(@id)
      or (@neighbors[other].greeting.two_way.has(@id) and not @neighbors[other].is_behind))
}

// Says that `other` is a willing two-way neighbor.
spec fn Radio.could_appoint(self, other: Id) -> Bool {
  @is_two_way(other) and @neighbors[other].greeting.power != :unwilling
}

// Says that `home` is two hops away, and that `repeater` is willing and has two-way links to both
// this radio and `home`.
pub spec fn Radio.covers(self, repeater: Id, home: Id) -> Bool {
  @could_appoint(repeater)
    and @neighbors[repeater].greeting.two_way.has(home)
    and home != @id
    and not @is_two_way(home)
}

// Says that `appointed` covers every home that any neighbor could.
spec fn Radio.covers_all(self, appointed: [Id]) -> Bool {
  every neighbor: Id, home: Id {
    if @covers(neighbor, home) {
      any repeater in appointed { @covers(repeater, home) }
    }
  }
}

// Says that the repeater at `at` covers `home`, and that no other does.
spec fn Radio.depends_on(self, home: Id, appointed: [Id], at: Int) -> Bool {
  every other in 0..appointed.size { @covers(appointed[other], home) == (other == at) }
}

// Says, as a radio greets, that it has heard no greeting from `other` since its own previous one.
// By then, the age counts the greeting that it's making.
spec fn Radio.is_silent(self, other: Id) -> Bool {
  @neighbors.get(other) is some(neighbor) and neighbor.age >= 2
}

// The order of preference, in which a higher number is a better kind of neighbor. The code has its
// own account of this in `Kind`, and the two are kept apart so that one slip can't change both.
spec fn Radio.preference_for(self, other: Id) -> Int {
  neighbor = @neighbors.get(other) else return 0
  if @is_silent(other) { return 0 }
  if neighbor.greeting.power == :backup { return 3 }
  if neighbor.greeting.is_low { 1 } else { 2 }
}

// Says that no neighbor of a better kind than `repeater` covers `home`.
spec fn Radio.is_beyond_better(self, home: Id, repeater: Id) -> Bool {
  every other: Id {
    if @covers(other, home) { @preference_for(other) <= @preference_for(repeater) }
  }
}

// Says that each repeater covers a home that neither the other repeaters nor any neighbor of a
// better kind does.
spec fn Radio.needs_each(self, appointed: [Id]) -> Bool {
  every at in 0..appointed.size {
    any home: Id {
      @depends_on(home, appointed, at) and @is_beyond_better(home, appointed[at])
    }
  }
}

// Says that `greeting` has each neighbor in the right one of its three lists, and nobody else.
spec fn Radio.has_right_lists(self, greeting: Greeting) -> Bool {
  (every other: Id { greeting.two_way.has(other) == @is_two_way(other) })
    and (every other: Id {
      greeting.unconfirmed.has(other) == (@is_listed_by(other) and not @is_two_way(other))
    })
    and every other: Id {
      greeting.one_way.has(other) == (@neighbors.has(other) and not @is_listed_by(other))
    }
}

// Says that `greeting` passes on what this radio knows, and has repeaters that cover what they can.
pub spec fn Radio.could_say(self, greeting: Greeting) -> Bool {
  greeting.sender == @id
    and greeting.power == @power
    and (every other: Id { greeting.two_way.has(other) == @is_two_way(other) })
    and (every other: Id { greeting.answers(other) == @is_listed_by(other) })
    and (every other: Id { greeting.lists(other) == @neighbors.has(other) })
    and @covers_all(greeting.repeaters)
}
