const me: Id = 0

// A greeting from a neighbor that has two-way links to `two_way`.
fn from(sender: Id, power: Power, take two_way: List<Id>) -> Greeting {
  Greeting { sender, power, one_way: [], unconfirmed: [], two_way, repeaters: [] }
}

fn radio_that_heard(greetings: [Greeting]) -> Radio {
  var radio = Radio.new(me, :battery)
  for greeting in greetings { radio.hear_greeting(Frozen.of(greeting)) }
  radio
}

fn appointed_after(greetings: [Greeting]) -> List<Id> {
  var radio = radio_that_heard(greetings)
  radio.greet().repeaters.sorted()
}

test "a link is two-way for a radio once the other has answered a greeting that listed it" {
  var ada = Radio.new(0, :battery), bo = Radio.new(1, :backup)
  bo.hear_greeting(Frozen.of(ada.greet()))
  reply = bo.greet()
  expect reply == Greeting { ..from(1, :backup, []), one_way: [0] }

  ada.hear_greeting(Frozen.of(reply))
  answer = ada.greet()
  expect answer == Greeting { ..from(0, :battery, []), unconfirmed: [1] }

  bo.hear_greeting(Frozen.of(answer))
  confirmation = bo.greet()
  expect confirmation == from(1, :backup, [0])

  ada.hear_greeting(Frozen.of(confirmation))
  expect ada.greet() == from(0, :battery, [1])
}

test "a neighbor that doesn't hear me covers nobody" {
  expect appointed_after([from(1, :backup, [5]), from(2, :battery, [me, 5])]) == [2]
}

test "a home that a neighbor only hears isn't covered by it" {
  only_hears = Greeting { ..from(1, :backup, [me]), one_way: [5] }
  expect appointed_after([only_hears, from(2, :battery, [me, 5])]) == [2]
}

test "a home that I only hear still needs a repeater" {
  expect appointed_after([from(1, :battery, [me, 2]), from(2, :battery, [1])]) == [1]
}

test "neither I nor my two-way neighbors need a repeater" {
  expect appointed_after([from(1, :backup, [me, 2]), from(2, :backup, [me, 1])]) == []
}

test "an unwilling neighbor isn't appointed, even if it's the only way to a home" {
  expect appointed_after([from(1, :unwilling, [me, 5])]) == []
}

test "the choice follows a neighbor's power" {
  expect appointed_after([from(1, :battery, [me, 5]), from(2, :backup, [me, 5])]) == [2]
  expect appointed_after([
    from(2, :backup, [me, 5]),
    from(1, :battery, [me, 5]),
    from(2, :unwilling, [me, 5]),
  ]) == [1]
}

fn from_low(sender: Id, take two_way: List<Id>) -> Greeting {
  Greeting { ..from(sender, :battery, two_way), is_low: true }
}

test "a low neighbor is spared if a willing one that isn't low reaches its homes" {
  expect appointed_after([from_low(1, [me, 5]), from(2, each(:battery, :backup), [me, 5])]) == [2]
  expect appointed_after([from_low(1, [me, 5]), from(2, :unwilling, [me, 5])]) == [1]
  expect appointed_after([from_low(1, [me, 5]), from_low(2, [me, 5])]) == [1]
}

test "the lowest id wins a tie, whoever was heard first" {
  expect appointed_after([from(2, :battery, [me, 5]), from(1, :battery, [me, 5])]) == [1]
}

test "a favorite wins a tie, and changes nothing else in the greeting" {
  var radio = radio_that_heard([from(1, :battery, [me, 5]), from(2, :battery, [me, 5])])
  expect radio.greet(favorite: 2) == Greeting { ..from(me, :battery, [1, 2]), repeaters: [2] }
}

test "a favorite is passed over if it's unwilling or low, or either hop is one-way" {
  favorite = each(
    from(2, :unwilling, [me, 5]),
    from_low(2, [me, 5]),
    from(2, :battery, [5]),
    Greeting { ..from(2, :battery, [me]), one_way: [5] },
  )
  var radio = radio_that_heard([from(1, :battery, [me, 5]), favorite])
  expect radio.greet(favorite: 2).repeaters == [1]
}

test "a repeater is replaced when it has missed one greeting, and forgotten after three" {
  var radio = radio_that_heard([from(1, :backup, [me, 5])])
  for missed in 0..=3 {
    radio.hear_greeting(Frozen.of(from(2, :battery, [me, 5])))
    greeting = radio.greet()
    expect greeting.repeaters == if missed < 1 { [1] } else { [2] }
    expect greeting.two_way == if missed < 3 { [1, 2] } else { [2] }
  }
}

test "a silent neighbor that's the only way to a home is kept until it's forgotten" {
  var radio = radio_that_heard([from(1, :battery, [me, 5, 6])])
  for missed in 0..=3 {
    radio.hear_greeting(Frozen.of(from(2, :backup, [me, 5])))
    expect radio.greet().repeaters == if missed < 3 { [1] } else { [2] }
  }
}

test "silent neighbors are one kind, whatever their power" {
  first = each(from_low(1, [me, 5]), from(1, :battery, [me, 5]), from(1, :backup, [me, 5]))
  second = each(from_low(2, [me, 5]), from(2, :battery, [me, 5]), from(2, :backup, [me, 5]))
  var radio = radio_that_heard([first, second])
  _ = radio.greet()
  expect radio.greet().repeaters == [1]
  expect radio.greet(favorite: 2).repeaters == [2]
}

test "a silent favorite comes after a low battery, until it's heard again" {
  favorite = from(2, :backup, [me, 5])
  var radio = radio_that_heard([favorite])
  _ = radio.greet()
  radio.hear_greeting(Frozen.of(from_low(1, [me, 5])))
  expect radio.greet(favorite: 2).repeaters == [1]

  radio.hear_greeting(Frozen.of(from_low(1, [me, 5])))
  radio.hear_greeting(Frozen.of(favorite))
  expect radio.greet(favorite: 2).repeaters == [2]
}

fn appointing_me(sender: Id) -> Greeting {
  Greeting { ..from(sender, :battery, [me]), repeaters: [me] }
}

test "a repeater repeats each message once" {
  var radio = radio_that_heard([appointing_me(1), appointing_me(2)])
  expect radio.hear_message(7, 1)
  expect not radio.hear_message(7, 1)
  expect not radio.hear_message(7, 2)
  expect radio.hear_message(8, 2)
}

test "a low radio says so, and still repeats when asked" {
  var radio = radio_that_heard([appointing_me(1)])
  expect radio.greet(is_low: true).is_low
  expect radio.hear_message(7, 1)
}

test "the first copy from a neighbor that considered me decides" {
  var radio = radio_that_heard([appointing_me(1), from(2, :battery, [me])])
  expect not radio.hear_message(7, 2)
  expect not radio.hear_message(7, 1)
}

test "a copy over a one-way link, or from a stranger, leaves the decision open" {
  var radio = radio_that_heard([appointing_me(1), from(2, :battery, [])])
  expect not radio.hear_message(7, 2)
  expect not radio.hear_message(7, 3)
  expect radio.hear_message(7, 1)
}

test "a copy from a neighbor that doesn't count the link yet leaves the decision open" {
  unsure = Greeting { ..from(2, :battery, []), unconfirmed: [me] }
  var radio = radio_that_heard([appointing_me(1), unsure])
  expect not radio.hear_message(7, 2)
  expect radio.hear_message(7, 1)
}

test "a copy from a neighbor that chose before I offered more leaves the decision open" {
  var radio = radio_that_heard([appointing_me(1), from(2, :battery, [me])])
  _ = radio.greet()
  expect not radio.hear_message(7, 2)
  expect radio.hear_message(7, 1)

  radio.hear_greeting(Frozen.of(from(2, :battery, [me])))
  _ = radio.greet()
  expect not radio.hear_message(8, 2)
  expect not radio.hear_message(8, 1)
}

test "a radio doesn't repeat its own message" {
  var radio = radio_that_heard([appointing_me(1)])
  radio.send(7)
  expect not radio.hear_message(7, 1)
}

test "a radio stops repeating as soon as it's unwilling" {
  var radio = radio_that_heard([appointing_me(1)])
  radio.power = :unwilling
  expect not radio.hear_message(7, 1)
}

test "an appointment ends with the next greeting that leaves it out" {
  var radio = radio_that_heard([appointing_me(1), from(1, :battery, [me])])
  expect not radio.hear_message(7, 1)
}
