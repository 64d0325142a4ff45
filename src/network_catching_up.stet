// Why six rounds of greetings are enough, whatever the radios believed before. A radio's second
// greeting lists all that it hears, and its third answers each two-way neighbor. By its fourth it
// has forgotten those that it no longer hears. So its fifth knows which links are two-way, and its
// sixth appoints the right repeaters. `turns` counts each radio's turns to greet.
part of network

// The turns that each radio has had, when it's the turn of `next` in this round.
spec fn turns_had(home_count: Int, round: Int, next: Int) -> [Int] {
  claim result.size == max(home_count, 0)
  claim every home in 0..home_count {
    result[home] == if home < next { round + 1 } else { round }
  }

  range_list(0, home_count).map(home => if home < next { round + 1 } else { round })
}

spec fn Network.lists_all_heard(self, home: Id, greeting: Greeting) -> Bool {
  every other: Id { greeting.lists(other) or not @hears(home, other) }
}

spec fn Network.answers_all_two_way(self, home: Id, greeting: Greeting) -> Bool {
  every other: Id { greeting.answers(other) or not @is_two_way(home, other) }
}

spec fn Network.has_true_neighbors(self, home: Id, greeting: Greeting) -> Bool {
  (greeting.power != :unwilling) == @is_willing(home)
    and every other: Id { greeting.lists(other) == @hears(home, other) }
}

spec fn Network.has_true_links(self, home: Id, greeting: Greeting) -> Bool {
  every other: Id { greeting.two_way.has(other) == @is_two_way(home, other) }
}

spec fn Network.has_true_repeaters(self, home: Id, greeting: Greeting) -> Bool {
  every neighbor: Id, far: Id {
    if @covers(home, neighbor, far) {
      any repeater in greeting.repeaters { @covers(home, repeater, far) }
    }
  }
}

// Says that `greeting` is as true as it should be, after this many turns.
spec fn Network.is_true_enough(self, home: Id, greeting: Greeting, turns: Int) -> Bool {
  (turns < 2 or @lists_all_heard(home, greeting))
    and (turns < 3 or @answers_all_two_way(home, greeting))
    and (turns < 4 or @has_true_neighbors(home, greeting))
    and (turns < 5 or @has_true_links(home, greeting))
    and (turns < 6 or @has_true_repeaters(home, greeting))
}

spec fn Network.has_progress(self, turns: [Int]) -> Bool {
  turns.size == @radios.size
    // A neighbor that's no longer heard ages with each turn, until it's forgotten.
    and (every a: Id, b: Id {
      if @heard(a, b) is some(stale) and not @hears(a, b) { turns[a] <= min(stale.age, 3) }
    })
    // One that's heard is too fresh to be forgotten.
    and (every a: Id, b: Id {
      if @hears(a, b) and turns[b] >= 1 {
        @heard(a, b) is some(fresh)
          and fresh.age <= turns[a] - turns[b] + 1
          and @is_true_enough(b, fresh.greeting, turns[b])
      }
    })
    // All who hear a radio have the same greeting from it.
    and every a: Id, other: Id, b: Id {
      if @hears(a, b) and @hears(other, b) and turns[b] >= 1 {
        @heard(a, b)?.greeting == @heard(other, b)?.greeting
      }
    }
}

// Says that the radios have had their six rounds, and that it's the turn of `next`.
pub spec fn Network.is_settled(self, next: Int) -> Bool {
  0 <= next < @radios.size and @has_progress(turns_had(@radios.size, 6, next))
}

// The radios may greet in any order, so long as none gets more than a turn ahead.
proof fn greeting_makes_progress(
  before: Network,
  after: Network,
  home: Id,
  greeting: Frozen<Greeting>,
  turns: [Int],
) {
  require before.has_progress(turns) and after.is_after_greeting(before, home, greeting)
  require every other in turns { other >= turns[home] }
  claim after.has_progress(turns.with_item_at(home, turns[home] + 1))

  prove every a: Id {
    after.is_on(a) == before.is_on(a) and after.is_willing(a) == before.is_willing(a)
  }

  prove every a: Id, b: Id { after.hears(a, b) == before.hears(a, b) }
  prove not after.hears(home, home)

  greeting_is_true_enough(before, after, home, greeting, turns)
}

proof fn greeting_is_true_enough(
  before: Network,
  after: Network,
  home: Id,
  greeting: Frozen<Greeting>,
  turns: [Int],
) {
  require before.has_progress(turns) and after.is_after_greeting(before, home, greeting)
  require every other in turns { other >= turns[home] }
  claim after.is_true_enough(home, greeting, turns[home] + 1)

  prove every a: Id {
    after.is_on(a) == before.is_on(a) and after.is_willing(a) == before.is_willing(a)
  }

  if after.radios[home] is some(sender) {
    prove if turns[home] >= 3 {
      every other: Id { sender.neighbors.has(other) == after.hears(home, other) }
    }

    prove if turns[home] >= 4 {
      every other: Id { sender.is_two_way(other) == after.is_two_way(home, other) }
    }

    prove if turns[home] >= 5 {
      every other: Id, far: Id { sender.covers(other, far) == after.covers(home, other, far) }
    }
  }
}

proof fn six_turns_are_enough(network: Network, turns: [Int]) {
  require network.has_progress(turns) and every had in turns { had >= 6 }
  claim network.is_caught_up()

  prove every a: Id, b: Id { network.trusts(a, b) == network.is_two_way(a, b) }
}

// This holds whichever greetings say that they're low, and so however the choices change.
proof fn settled_radios_stay_so(
  before: Network,
  after: Network,
  home: Id,
  greeting: Frozen<Greeting>?,
) {
  require match greeting {
    some(said) => after.is_after_greeting(before, home, said)
    none => identical(after, before) and not before.is_on(home)
  }

  claim if before.is_settled(home) {
    after.is_settled((home + 1) % after.radios.size) and after.is_caught_up()
  }

  if before.is_settled(home) {
    count = before.radios.size
    turns = turns_had(count, 6, home)
    if greeting is some(said) { greeting_makes_progress(before, after, home, said, turns) }

    // This was the radio's seventh turn.
    prove turns_had(count, 6, home + 1) == turns.with_item_at(home, 7)

    // A radio that's off loses no progress by missing it.
    prove after.has_progress(turns_had(count, 6, home + 1))
    six_turns_are_enough(after, turns_had(count, 6, home + 1))

    // When all have had seven, the count starts again from six.
    if home + 1 == count { prove after.has_progress(turns_had(count, 6, 0)) }
  }
}

proof fn messages_keep_progress(before: Network, after: Network, turns: [Int]) {
  require after.is_same_but_for_messages(before)
  claim if before.has_progress(turns) { after.has_progress(turns) }

  prove every a: Id {
    after.is_on(a) == before.is_on(a) and after.is_willing(a) == before.is_willing(a)
  }

  prove every a: Id, b: Id { after.hears(a, b) == before.hears(a, b) }
  prove every a: Id, b: Id { after.heard(a, b) == before.heard(a, b) }
  prove every a: Id, b: Id, c: Id { after.covers(a, b, c) == before.covers(a, b, c) }
}
