import ./flooding
import ./network { settled_diamond }

fn misses_from_0(edit net: Network) -> List<(Id, Miss)> {
  outcome = net.send(0)
  explain(net, 0, outcome.reached, flooding.flood(net, 0).reached)
}

test "each miss has its reason" {
  var net = settled_diamond()
  expect misses_from_0(edit net) == []

  net.set_power(1, none)
  expect misses_from_0(edit net) == [(1, :off), (3, :not_caught_up)]

  net.links.set(2, 3, :one_way)
  expect misses_from_0(edit net) == [(1, :off), (3, :one_way)]

  net.set_power(2, :unwilling)
  expect misses_from_0(edit net) == [(1, :off), (3, :beyond_unwilling)]

  net.links.set(3, 2, :one_way)
  expect misses_from_0(edit net) == [(1, :off), (3, :out_of_reach)]
}

test "a sender that's unwilling doesn't stand in its own message's way" {
  var net = settled_diamond()
  net.set_power(0, :unwilling)
  net.set_power(1, none)
  expect misses_from_0(edit net) == [(1, :off), (3, :not_caught_up)]
}
