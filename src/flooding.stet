// Plays a scenario with flooding and no greetings, to see how long the batteries would last, and
// how far the messages would get.
import ./scenario { Scenario }
import ./supplies { Supplies }
import ./supply { LowMark }

pub data Outcome {
  supplies: Supplies,  // as the last event leaves them
  reached: Int,        // the homes reached, over all the messages
}

pub fn run(plan: Scenario, low_at: LowMark) -> Outcome {
  var power = Supplies.new(plan.homes, low_at), net = power.network(), reached = 0
  for change in plan.links { net.links.set(change.from, change.to, change.link) }
  for event in plan.events {
    _ = power.listen_until(edit net, event.time)
    match event.action {
      :set_power(home, setting) => { _ = power.set_power(edit net, home, setting) }
      :set_charge(home, charge) => power.set_charge(edit net, home, charge)
      :set_link(change) => net.links.set(change.from, change.to, change.link)
      :send(sender, text) => if net.power(sender) is not none {
        spread = net.flood(sender)
        reached += spread.reached.size
        _ = power.send(edit net, sender, spread.repeats, text)
      }
      :wait => {}
    }
  }

  Outcome { supplies: power, reached }
}
