// The record of a run, and all that's added up from it.
import ./flooding
import ./misses { Miss }
import ./network { Repeat }
import ./repeaters { Id }
import ./scenario { Change }
import ./supply { Charge, Level }

// What one way of spreading a message achieved and cost. `bytes` includes the first transmission.
pub data Tally { reached: Int = 0, repeats: Int = 0, battery_repeats: Int = 0, bytes: Int = 0 }

fn Tally.add(edit self, other: Tally) {
  @reached += other.reached
  @repeats += other.repeats
  @battery_repeats += other.battery_repeats
  @bytes += other.bytes
}

pub data Delivery {
  repeats: List<Repeat>,
  misses: List<(Id, Miss)>,
  by_repeaters: Tally,
  by_flooding: Tally,
}

pub type Happening =
  | changed(Change)
  | dropped(home: Id, level: Level)
  | appointed(home: Id, repeaters: List<Id>, before: List<Id>)
  | sent(sender: Id, text: Text, delivery: Delivery)
  | not_sent(sender: Id, text: Text)

pub data Entry { time: Duration, happening: Happening }

pub data History {
  first_repeaters: List<List<Id>> = [],
  entries: List<Entry> = [],
  greeting_bytes: i128 = 0,           // There are too many greetings for each to have an entry.
  charges: Map<Id, Charge> = Map(),   // at the end, in the order of the homes
  flooded: flooding.Outcome? = none,  // the replay with flooding, if any home has a charge
}

// What one way of spreading messages came to.
pub data Total { messages: Tally = Tally {}, greeting_bytes: i128 }

pub fn Total.all_bytes(self) -> i128 { @greeting_bytes + @messages.bytes }

// Adds up the run by repeaters, and by flooding through the same radios. Flooding needs no
// greetings, so their airtime counts against the repeaters.
pub fn History.totals(self) -> (Total, Total) {
  var by_repeaters = Total { greeting_bytes: @greeting_bytes }
  var by_flooding = Total { greeting_bytes: 0 }
  for entry in @entries {
    if entry.happening is :sent(_, _, delivery) {
      by_repeaters.messages.add(delivery.by_repeaters)
      by_flooding.messages.add(delivery.by_flooding)
    }
  }

  (by_repeaters, by_flooding)
}

// How often a home repeated, how its battery ended up, and how it would have with flooding.
pub data Battery { home: Id, repeats: Int, at_end: Charge, with_flooding: Charge }

pub fn History.batteries(self) -> List<Battery> {
  flooded = @flooded else return []
  var repeats = List.filled(@first_repeaters.size, 0)
  for entry in @entries {
    if entry.happening is :sent(_, _, delivery) {
      for repeat in delivery.repeats { repeats[repeat.repeater] += 1 }
    }
  }

  @charges.map((home, at_end) => Battery {
    home,
    repeats: repeats[home],
    at_end,
    with_flooding: flooded.charges.get(home) else panic("both runs give out the same charges"),
  })
}
