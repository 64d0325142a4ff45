// Why the rules that each radio follows add up to the rules for the whole network.
part of network

// However a message spreads, it takes no more repeats than flooding.
pub proof fn flooding_repeats_most(network: Network, sender: Id, spread: Spread, flood: Spread) {
  require network.is_possible(sender, spread) and network.is_flood(sender, flood)
  claim spread.repeats.size <= flood.repeats.size

  transmitters = spread.transmitters(sender)
  flooding_follows_chain(network, sender, flood, transmitters, transmitters.size)
  pigeonhole(transmitters, home => home, flood.transmitters(sender))
}

// Each of the first `count` radios in a chain from the sender also transmits in flooding.
proof fn flooding_follows_chain(
  network: Network,
  sender: Id,
  flood: Spread,
  chain: [Id],
  count: Int,
) {
  require network.is_flood(sender, flood) and network.is_chain(chain)
  require 1 <= count <= chain.size and chain[0] == sender
  claim every at in 0..count { flood.transmitters(sender).has(chain[at]) }

  if count > 1 {
    flooding_follows_chain(network, sender, flood, chain, count - 1)
  }
}
