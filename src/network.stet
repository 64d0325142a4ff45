// The simulated network, which carries what each radio transmits to those that can hear it.
import ./links { Links }
import ./radio { Greeting, Power, Radio }
import ./repeaters { Id }

// The rounds of greetings that it takes every radio to catch up with a change. After a radio has
// missed its limit of greetings from a neighbor, it takes a round to tell that neighbor, one for
// that neighbor to tell the others, and one for them to appoint new repeaters.
pub const rounds_to_settle = radio.missed_greetings_limit + 3

pub type Network {
  pub links: Links,
  radios: List<Radio?>,  // none for a radio that's off
}

// Every radio is off, and there are no links.
pub fn Network.new(home_count: Size) -> Network {
  Network { links: Links.new(home_count), radios: List.filled_by(home_count, _ => none) }
}

// A power of none switches the radio off, and it forgets all that it knew.
pub fn Network.set_power(edit self, home: Id, power: Power?) {
  source = power else {
    @radios[home] = none
    return
  }

  if edit @radios[home] is some(running) {
    running.power = source
  } else {
    @radios[home] = Radio.new(home, source)
  }
}

// Has a radio greet all who can hear it. Returns none if it's off.
pub fn Network.greet(edit self, home: Id) -> Frozen<Greeting>? {
  edit sender = @radios[home] else return none
  greeting = Frozen.of(sender.greet())
  for listener in @links.listeners_of(home) {
    if edit @radios[listener] is some(running) { running.hear_greeting(greeting) }
  }

  greeting
}
