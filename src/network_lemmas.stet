// Why the rules that each radio follows add up to the rules for the whole network.
part of network

// Says that `home` transmitted, or has a two-way link to a radio that did.
spec fn Network.is_served(self, home: Id, transmitters: [Id]) -> Bool {
  transmitters.has(home) or any from in transmitters { @is_two_way(from, home) }
}

// A willing radio may be asked to repeat and not do so, because an earlier copy decided it. Its
// neighbors are still served, since they're within two hops of that earlier transmitter.
proof fn two_hops_are_served(network: Network, transmitters: [Id], turn: Int) {
  require network.is_caught_up() and network.are_requests_met(transmitters, transmitters.size)
  require 0 <= turn < transmitters.size
  claim every at in 0..=turn {
    every neighbor: Id, far: Id {
      if network.covers(transmitters[at], neighbor, far) { network.is_served(far, transmitters) }
    }
  }

  if turn > 0 { two_hops_are_served(network, transmitters, turn - 1) }
}

proof fn path_is_served(network: Network, transmitters: [Id], path: [Id], at: Int) {
  require network.is_caught_up() and network.are_requests_met(transmitters, transmitters.size)
  require network.is_path(path) and 0 <= at < path.size and transmitters.has(path[0])
  claim network.is_served(path[at], transmitters)

  if at > 0 {
    path_is_served(network, transmitters, path, at - 1)
    two_hops_are_served(network, transmitters, transmitters.size - 1)
  }
}

proof fn joined_homes_hear(network: Network, transmitters: [Id]) {
  require network.is_chain(transmitters) and transmitters.size > 0
  require network.are_requests_met(transmitters, transmitters.size)
  claim if network.is_caught_up() {
    every home: Id {
      if network.is_joined(transmitters[0], home) {
        any from in transmitters { network.hears(home, from) }
      }
    }
  }

  if network.is_caught_up() {
    prove every path: List<Id> {
      if network.is_path(path) and path.first() == transmitters[0] {
        network.is_served(path[path.size - 1], transmitters)
      }
    } by {
      path_is_served(network, transmitters, path, path.size - 1)
    }
  }
}
