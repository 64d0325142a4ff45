// Bo is the only way from Ada to Cy, and each "hi" takes 14s.
fn charges_after(events: Str) -> List<Charge?> {
  street = "home Ada backup\nhome Bo battery\nhome Cy battery\nlink Bo Ada Cy\ncharge Cy 1h"
  charges = replay(scenario.parse("{street}\n{events}"), 1h).charges
  [charges.get(1), charges.get(2)]
}

test "every willing radio that hears a message pays to repeat it" {
  expect charges_after("charge Bo 9m\nat 1m send Ada hi") == [:left(7m + 46s), :left(58m + 46s)]
  expect charges_after("at 0s set Cy unwilling\nat 1m send Ada hi") == [none, :left(59m)]
  expect charges_after("at 0s cut Bo Cy\nat 1m send Ada hi") == [none, :left(59m)]
}

test "a radio that's flat under flooding neither sends nor passes anything on" {
  expect charges_after("charge Bo 1m\nat 1m send {each("Ada", "Bo")} hi")
    == [:flat_at(1m), :left(59m)]
}

test "a new charge puts it back on" {
  expect charges_after("charge Bo 1m\nat 2m charge Bo 14s\nat 2m send Ada hi")
    == [:flat_at(2m), :left(57m + 46s)]
}
