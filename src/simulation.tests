import ./links { Link }
import ./misses { Miss }
import ./network { Repeat }
import ./radio { Power }
import ./scenario { Event, LinkChange }
import ./supply { Level }

// With a greeting every 4m, Ada greets at 0m, Bo at 1m, Cy at 2m and Di at 3m.
const diamond = """
  home Ada battery
  home Bo backup
  home Cy battery
  home Di battery
  link Ada Bo Cy
  link Di Bo Cy
  """

fn run_diamond(events: Str) -> History { run(scenario.parse("{diamond}\n{events}"), 4m, 1h) }

test "the radios have their repeaters when the clock starts" {
  expect run_diamond("") == History { first_repeaters: [[1], [0], [0], [1]] }
}

test "a message is compared with flooding" {
  delivery = Delivery {
    repeats: [Repeat { repeater: 1, heard_from: 0 }],
    misses: [],
    by_repeaters: Tally { reached: 3, repeats: 1, battery_repeats: 0, bytes: 2 * 14 },
    by_flooding: Tally { reached: 3, repeats: 3, battery_repeats: 2, bytes: 4 * 14 },
  }

  expect run_diamond("at 0s send Ada hi").entries
    == [Entry { time: 0s, happening: :sent(0, "hi", delivery) }]
}

test "a radio that's off sends nothing" {
  expect run_diamond("at 0s set Ada off\nat 0s send Ada hi").entries[1].happening
    == :not_sent(0, "hi")
}

test "a failed repeater is replaced after missing its greeting at 5m, and forgotten after 13m" {
  expect run_diamond("at 2m set Bo off\nat 1h wait").entries == [
    Entry { time: 2m, happening: :changed(:set_power(1, none)) },
    Entry { time: 7m, happening: :appointed(3, [2], [1]) },
    Entry { time: 8m, happening: :appointed(0, [2], [1]) },
    Entry { time: 18m, happening: :appointed(2, [], [0]) },  // Cy only needed Ada to reach Bo.
  ]
}

test "a radio that restarts appoints its repeaters from scratch" {
  entries = run_diamond("at 1m set Ada off\nat 1m set Ada battery\nat 1h wait").entries
  expect entries[2..] == [Entry { time: 4m, happening: :appointed(0, [1], []) }]
}

test "a one-way link that reverses doesn't take the place of a repeater that works" {
  entries = run_diamond("oneway Ada Bo\nat 30s oneway Bo Ada\nat 5m send Ada hi").entries
  expect entries.last()?.happening is some(:sent(_, _, delivery)) and delivery.misses == []
  expect not entries.any(entry => entry.happening is :appointed(_, _, _))
}

// The homes that miss a message which `sender` sends at `time`.
fn misses_in(file: Str, time: Str, sender: Str) -> List<(Id, Miss)> {
  history = run(scenario.parse("{file}\nat {time} send {sender} hi"), 5m, 1h)
  :sent(_, _, delivery) = history.entries.last()?.happening else panic("the message comes last")
  delivery.misses
}

test "a new link doesn't cost the end of the street its message" {
  street = """
    home Ada battery
    home Bo backup
    home Cy battery
    home Di battery
    link Di Bo Cy
    link Cy Ada
    at 10m20s link Bo Cy
    """
  expect misses_in(street, "{each(11..45)}m", "Bo") == []
}

test "a radio that comes on doesn't cost anyone a message" {
  street = """
    home Ada battery
    home Bo backup
    home Cy battery
    home Di off
    home Ed battery
    home Flo battery
    link Di Ada Cy Ed
    link Flo Ada Ed
    link Ed Bo
    at 4m29s set Di backup
    """

  // Cy can only be reached through Di, which takes a few greetings.
  expect misses_in(street, "{each(5..40)}m", "Ada").all(((home, _)) => home == 2)
}

// Rule 1 keeps Cy for Flo, and so rule 3 drops Bo. README.md gives this as a limit.
test "a silent neighbor that's needed for one home is relied on for its others too" {
  street = """
    home Ada battery
    home Bo battery
    home Cy battery
    home Di battery
    home Ed backup
    home Flo battery
    link Ada Bo Cy Ed
    link Di Bo Cy
    link Flo Cy Ed
    at 1m set Cy off
    at 1m set Ed off
    """
  minutes = each(2..20)
  expect misses_in(street, "{minutes}m", "Ada").has((3, :not_caught_up)) == (5 < minutes <= 15)
}

test "greetings are counted from the start until just before the last event" {
  expect run_diamond("at 2m wait").greeting_bytes == 2 * 18
  expect run_diamond("at 2m1us wait").greeting_bytes == 3 * 18
  expect run_diamond("at 0s set Bo off\nat 4m wait").greeting_bytes == 3 * 18
}

// Seven homes don't divide a minute, so a gap of 8s or 8.571428s would drift.
test "greetings stay evenly spaced when the homes don't divide the interval" {
  hours = each(0, 1, 24 * 365)
  plan = scenario.parse("""
    {diamond}
    home Ed battery
    home Flo battery
    home Gus battery
    at {hours}h set Bo unwilling
    at {hours}h5m wait
    """)
  expect run(plan, 1m, 1h).entries[1..] == [
    Entry { time: hours * 1h + 25_714_285us, happening: :appointed(3, [2], [1]) },
    Entry { time: hours * 1h + 1m, happening: :appointed(0, [2], [1]) },
  ]
}

test "time can pass with no homes" {
  expect run(scenario.parse("at 1h wait"), 4m, 1h) == History {}
}

test "a change after thousands of quiet years is noticed as usual" {
  history = run_diamond("at 30000y2m set Bo off\nat 30000y1h wait")
  expect history.entries[2]
    == Entry { time: 30000 * 365 * 24h + 8m, happening: :appointed(0, [2], [1]) }
}

// When each battery ran low or flat.
fn drops_in(events: Str) -> List<(Duration, Id, Level)> {
  run_diamond(events).entries.filter_map(entry => {
    if entry.happening is :dropped(home, level) { (entry.time, Id(home), level) } else { none }
  })
}

test "a battery that's flat just as its greeting is due doesn't greet" {
  expect drops_in("charge Cy 2m\nat 3m wait") == [(2m, 2, :flat)]
  expect run_diamond("charge Cy 2m\nat 3m wait").greeting_bytes == 2 * 18
  expect run_diamond("charge Cy 2m1us\nat 3m wait").greeting_bytes == 3 * 18
}

test "a greeting says how its battery was as it began" {
  entries = run_diamond("at 0s set Bo battery\ncharge Bo 1h1m1s\nat 9m wait").entries
  expect entries[1..] == [
    Entry { time: 1m, happening: :dropped(1, :low) },
    Entry { time: 7m, happening: :appointed(3, [2], [1]) },
    Entry { time: 8m, happening: :appointed(0, [2], [1]) },
  ]
}

test "listening drops batteries in order of time, then of homes, until the last event" {
  expect drops_in("charge Di 20s\ncharge Cy 1h20s\ncharge Ada 1h48s\nat 30s wait")
    == [(20s, 2, :low), (20s, 3, :flat), (30s, 0, :low)]
}

test "a message is finished first, and then drops batteries in the order of the homes" {
  events = "at 0s set Bo battery\ncharge Bo 1s\ncharge Di 2s\nat 0s send Di hi"
  expect run_diamond(events).entries[1].happening is :sent(_, _, delivery) and delivery.misses == []
  expect drops_in(events) == [(0s, 1, :flat), (0s, 3, :flat)]
}

test "a flat radio is off in every way, and starts from scratch with a new charge" {
  flat = run_diamond("charge Cy 1m\nat 2m send Cy hi\nat 3m charge Cy 9h\nat 1h wait")
  off = run_diamond("at 1m set Cy off\nat 2m send Cy hi\nat 3m set Cy battery\nat 1h wait")
  expect flat.entries[1].happening == :not_sent(2, "hi")
  expect flat.entries[3..] == off.entries[3..] and flat.greeting_bytes == off.greeting_bytes
}

test "a new charge for a radio that's on changes nothing that it knows, and needn't run low" {
  expect run_diamond("at 1m charge Cy 30m\nat 20m wait").entries
    == [Entry { time: 1m, happening: :changed(:set_charge(2, 30m)) }]
}

// Rule 6 promises such a home nothing.
test "a home that only overhears a low repeater loses it when it's spared" {
  street = "{diamond}\nhome Ed backup\noneway Bo Ed\nat 0s set Bo battery\ncharge Bo 80m"
  expect misses_in(street, "10m", "Ada") == []
  expect misses_in(street, "30m", "Ada") == [(4, :one_way)]
}

// Each round takes 4m18s: 4m of listening, and 18 bytes for Cy's greeting.
test "a battery drops at its exact time after thousands of quiet years" {
  rounds = 3_000_000_000
  last_greeting = 2m + rounds * 4m

  // What's left as that greeting is due. The longer ones run out just as another radio's turn
  // comes.
  left = each(-1us, 0s, 1s, 18s, 18s + 1us, 18s + 1m, 18s + 2m, 18s + 3m, 18s + 4m)
  charge = 2m + rounds * (4m + 18s) + left
  drops = drops_in("charge Cy {charge.micros()}us\nat 30000y wait")
  flat_at = last_greeting + if left < 0s { left } else { max(left - 18s, 0s) }
  expect drops.size == 2 and drops[1] == (flat_at, 2, :flat)
}

type DiamondHome = ada | bo | cy | di

type Step =
  | set_power(DiamondHome, Power?)
  | set_link(DiamondHome, DiamondHome, Link)
  | send(DiamondHome)
  | set_charge(DiamondHome, minutes: u8, seconds: u8)

// A pause of under a round is never skipped, so frequent waits make the run play every greeting.
test "skipping quiet rounds changes nothing" (steps: List<(u8, Step)>) {
  var plan = scenario.parse(diamond), time = 0s
  var played = copy plan
  for (minutes, step) in steps {
    action: Action = match step {
      :set_power(home, power) => :change(:set_power(Id(Int(home)), power))
      :set_link(from, to, _) if from == to => :wait
      :set_link(from, to, link) =>
        :change(:set_link(LinkChange { from: Id(Int(from)), to: Id(Int(to)), link }))
      :send(home) => :send(Id(Int(home)), "hi")
      :set_charge(home, length, seconds) =>
        :change(:set_charge(Id(Int(home)), Int(length) * 1m + (Int(seconds) + 1) * 1s))
    }

    for _ in 0..minutes {
      time += 1m
      played.events.push(Event { time, action: :wait })
    }

    plan.events.push(Event { time, action })
    played.events.push(Event { time, action })
  }

  expect run(plan, 4m, 1h) == run(played, 4m, 1h)
}
