// Flooding, in which every willing radio repeats each message once. It's what the repeaters are
// compared with.
import ./neighborhood { Neighborhood }
import ./network { Network, Repeat, Spread }
import ./repeaters { Id }
import ./scenario { Scenario }
import ./supply { Charge, LowMark }

// Says that a message could spread this way, and that every willing radio it reached repeated it.
spec fn is_flood(net: Network, sender: Id, spread: Spread) -> Bool {
  net.is_possible(sender, spread) and every home in spread.reached {
    spread.transmitters(sender).has(home) or not net.is_willing(home)
  }
}

// Says where flooding would get one message to.
pub fn flood(net: Network, sender: Id) -> Spread {
  require net.power(sender) is not none
  claim is_flood(net, sender, result)

  var spread = Spread {}, queue: List<Id> = [sender], turn = 0
  while turn < queue.size {
    invariant 0 <= turn <= queue.size and queue == spread.transmitters(sender)
    invariant every home in queue { home == sender or spread.reached.has(home) }
    invariant every home in spread.reached { queue.has(home) or not net.is_willing(home) }
    invariant net.is_chain(queue)
    invariant net.is_reach_of(queue[..turn], sender, spread.reached)

    transmitter = queue[turn]
    newly_reached = net.links.listeners_of(transmitter).filter(home => {
      home != sender and net.power(home) is not none and not spread.reached.has(home)
    })

    willing = newly_reached.filter(home => net.power(home) != :unwilling)
    spread.reached.extend(newly_reached)
    spread.repeats.append(willing.map(repeater => Repeat { repeater, heard_from: transmitter }))
    queue.append(willing)
    turn += 1
  }

  spread
}

pub data Outcome {
  charges: Map<Id, Charge>,  // as the last event leaves them
  reached: Int,              // the homes reached, over all the messages
}

// Plays a scenario with flooding and no greetings, to see how long the batteries would last, and
// how far the messages would get.
pub fn replay(plan: Scenario, low_at: LowMark) -> Outcome {
  var neighborhood = Neighborhood.new(plan, low_at), reached = 0
  for event in plan.events {
    _ = neighborhood.listen_until(event.time)
    match event.action {
      :change(change) => { _ = neighborhood.apply(change) }
      :send(sender, text) => if neighborhood.network.power(sender) is not none {
        spread = flood(neighborhood.network, sender)
        reached += spread.reached.size
        _ = neighborhood.pay_for_message(sender, spread.repeats, text)
      }
      :wait => {}
    }
  }

  Outcome { charges: neighborhood.charges(), reached }
}

// However a message spreads, it takes no more repeats than flooding.
pub proof fn flooding_repeats_most(net: Network, sender: Id, spread: Spread, flooded: Spread) {
  require net.is_possible(sender, spread) and is_flood(net, sender, flooded)
  claim spread.repeats.size <= flooded.repeats.size

  transmitters = spread.transmitters(sender)
  flooding_follows_chain(net, sender, flooded, transmitters, transmitters.size)
  pigeonhole(transmitters, home => home, flooded.transmitters(sender))
}

// Each of the first `count` radios in a chain from the sender also transmits in flooding.
proof fn flooding_follows_chain(
  net: Network,
  sender: Id,
  flooded: Spread,
  chain: [Id],
  count: Int,
) {
  require is_flood(net, sender, flooded) and net.is_chain(chain)
  require 1 <= count <= chain.size and chain[0] == sender
  claim every at in 0..count { flooded.transmitters(sender).has(chain[at]) }

  if count > 1 {
    flooding_follows_chain(net, sender, flooded, chain, count - 1)
  }
}
