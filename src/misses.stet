// Explains why homes missed a message.
import ./network { Network }
import ./repeaters { Id }

pub table Miss     | explanation: Str {
  off              | "radio is off"
  not_caught_up    | "the radios hadn't caught up with a change"
  one_way          | "beyond a one-way link"
  beyond_unwilling | "beyond an unwilling radio"
  out_of_reach     | "out of reach"
}

// Lists the homes that a message from `sender` didn't reach, each with the least that stood in
// the way. `flooded` has the homes that flooding it would reach.
pub fn explain(net: Network, sender: Id, reached: Set<Id>, flooded: Set<Id>) -> List<(Id, Miss)> {
  by_two_way = reachable(net, sender, (from, to) => {
    (from == sender or net.power(from) != :unwilling) and net.links.carries(to, from)
  })

  by_anyone = reachable(net, sender, (_, _) => true)
  var missed = List<(Id, Miss)>()
  for home in 0..net.home_count() {
    if home == sender or reached.has(home) { continue }
    reason: Miss = if net.power(home) is none {
      :off
    } else if by_two_way.has(home) {
      :not_caught_up
    } else if flooded.has(home) {
      :one_way
    } else if by_anyone.has(home) {
      :beyond_unwilling
    } else {
      :out_of_reach
    }

    missed.push((home, reason))
  }

  missed
}

// The sender, and the running radios that it has a path to, where each hop passes `is_hop`.
fn reachable(net: Network, sender: Id, is_hop: fn(Id, Id) -> Bool) -> Set<Id> {
  var found = Set.of([sender]), waiting: List<Id> = [sender]
  while waiting.pop() is some(from) {
    for to in net.links.listeners_of(from) {
      if net.power(to) is none or found.has(to) or not is_hop(from, to) { continue }
      found.add(to)
      waiting.push(to)
    }
  }

  found
}
