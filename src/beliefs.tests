// A plain version of what the radios know. It plays every greeting, and forgets a neighbor by when
// it was last heard, so it shares neither the code's ages nor its skipping of quiet rounds.
import ./model { Kinds, World }
import ./radio { Power }
import ./repeaters { Id }

// A greeting, and the turn that it was sent in.
pub data Said {
  turn: Int,
  power: Power?,
  is_low: Bool,
  hears: List<Id>,
  heard_by: List<Id>,  // those of `hears` that said they hear the sender
  two_way: List<Id>,
  repeaters: List<Id>,
}

pub data Beliefs {
  heard: List<Map<Id, Said>> = [],  // the last greeting that each radio remembers from each other
  own: Map<Id, Said> = Map(),       // each radio's own last greeting
  news_turn: Map<Id, Int> = Map(),  // when each radio last offered to reach a new home
}

fn Said.offers(self, home: Id) -> Bool { @power != :unwilling and @two_way.has(home) }

// The radios have been on for long enough to know the truth when the clock starts.
pub fn Beliefs.new(world: World, appointed: [List<Id>]) -> Beliefs {
  var beliefs = Beliefs { heard: world.homes().map(_ => Map<Id, Said>()) }
  for home in world.homes() {
    beliefs.broadcast(world, home, Said {
      turn: home - appointed.size,
      power: world.powers[home],
      is_low: world.low.has(home),
      hears: world.homes().filter(other => world.hears(home, other)),
      heard_by: world.homes().filter(other => world.is_two_way(home, other)),
      two_way: world.homes().filter(other => world.is_two_way(home, other)),
      repeaters: appointed[home],
    })
  }

  beliefs
}

fn Beliefs.broadcast(edit self, world: World, home: Id, said: Said) {
  @own[home] = said
  for listener in world.homes() {
    if world.hears(listener, home) { @heard[listener][home] = said }
  }
}

pub fn Beliefs.forget_all(edit self, home: Id) {
  @heard[home].clear()
  @own[home].two_way.clear()
}

fn Beliefs.is_two_way(self, home: Id, other: Id) -> Bool {
  @heard[home].get(other) is some(said) and said.heard_by.has(home)
}

// Has `home` announce `chosen`, which has to be right for what it knows. Returns how many neighbors
// the greeting lists.
pub fn Beliefs.greet(edit self, world: World, turn: Int, home: Id, chosen: [Id]) -> Int {
  @heard[home].retain((_, said) => turn - said.turn < 3 * world.powers.size)
  kinds = Kinds {
    backups: @heard[home].filter((_, said) => said.power == :backup).keys(),
    low: @heard[home].filter((_, said) => said.is_low).keys(),
    silent: @heard[home].filter((_, said) => said.turn < @own[home].turn).keys(),
  }

  model.expect_right_choice(
    chosen,
    world.homes(),
    kinds,
    world.favorites.get(home),
    repeaters => @covered(world, home, repeaters),
  )

  said = Said {
    turn,
    power: world.powers[home],
    is_low: world.low.has(home),
    hears: @heard[home].keys(),
    heard_by: @heard[home].keys().filter(other => @heard[home][other].hears.has(home)),
    two_way: world.homes().filter(other => @is_two_way(home, other)),
    repeaters: chosen,
  }

  if world.homes().any(other => said.offers(other) and not @own[home].offers(other)) {
    @news_turn[home] = turn
  }

  @broadcast(world, home, said)
  said.hears.size
}

fn Beliefs.covered(self, world: World, home: Id, repeaters: [Id]) -> List<Id> {
  able = repeaters.filter(other => {
    @is_two_way(home, other) and @heard[home][other].power != :unwilling
  })

  world.homes().filter(far => {
    far != home
      and not @is_two_way(home, far)
      and able.any(other => @heard[home][other].two_way.has(far))
  })
}

// Each radio that would repeat a message from `sender`, in order, and the one that it would repeat
// for.
pub fn Beliefs.repeats(self, world: World, sender: Id) -> List<(Id, Id)> {
  var repeats = List<(Id, Id)>(), decided: List<Id> = [sender], waiting: List<Id> = [sender]
  while not waiting.is_empty() {
    from = waiting.remove(0)
    for home in world.homes() {
      if decided.has(home) or not world.hears(home, from) or not @is_two_way(home, from) {
        continue
      }

      said = @heard[home][from]
      knows_offer =
        said.two_way.has(home) and said.turn > (@news_turn.get(home) else Int.min_value())
      if said.repeaters.has(home) or knows_offer { decided.push(home) }
      if world.is_willing(home) and said.repeaters.has(home) {
        repeats.push((home, from))
        waiting.push(home)
      }
    }
  }

  repeats
}
