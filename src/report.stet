// Puts a run's history into words.
import printf
import unicode
import ./airtime
import ./misses { Miss }
import ./radio { Power }
import ./repeaters { Id }
import ./scenario { Home, LinkChange }
import ./simulation { Delivery, Entry, History, Tally }
import ./supply { Charge }

pub fn write(homes: [Home], history: History) -> Text {
  if homes.is_empty() { return "There are no homes.\n" }

  // The names come from the file, and mustn't be able to control the terminal.
  names = Names { by_id: homes.map(home => printf.replace_control_chars(home.name)) }
  var sections: List<Text> = [first_repeaters(homes, history, names)]
  if not history.entries.is_empty() {
    sections.push(history.entries.map(entry => entry_text(entry, names)).join(""))
  }

  if not history.batteries.is_empty() { sections.push(batteries(history, names)) }
  (by_repeaters, by_flooding) = total_tallies(history)
  sections.push(totals(by_repeaters, by_flooding, history.greeting_bytes))
  if history.reach_from_start is some(reached) and reached != by_flooding.reached {
    sections.push(
      "Flooding from the start: {reach_text(reached)}, as batteries go flat at other times\n"
    )
  }

  sections.join("\n")
}

type Names { by_id: List<Text> }

fn Names.of(self, home: Id) -> Str { @by_id[home] }

fn Names.list(self, homes: [Id]) -> Text { list_text(homes.map(home => copy @of(home))) }

fn list_text(items: [Text]) -> Text {
  if items.is_empty() { "nobody" } else { items.join(", ") }
}

fn first_repeaters(homes: [Home], history: History, names: Names) -> Text {
  var rows: List<List<Text>> = [["Home", "Power", "Repeaters at the start"]]
  for id, home in homes {
    rows.push([names.of(id), home.power?.name else "off", names.list(history.first_repeaters[id])])
  }

  unicode.format_table(rows, [])
}

fn entry_text(entry: Entry, names: Names) -> Text {
  stamp = "{clock_text(entry.time)}  "
  lines: List<Text> = match entry.happening {
    :power_set(home, power) => ["{names.of(home)} {power_text(power)}"]
    :charge_set(home, charge) => ["{names.of(home)} gets a charge of {clock_text(charge)}"]
    :dropped(home, :low) => ["{names.of(home)} runs low"]
    :dropped(home, :flat) => ["{names.of(home)} goes flat"]
    :link_set(change) => [link_text(change, names)]
    :appointed(home, now, before) => [
      "{names.of(home)} appoints {names.list(now)} (was {names.list(before)})",
    ]
    :sent(sender, text, delivery) =>
      ["{names.of(sender)} sends {quoted(text)}"] + delivery_lines(delivery, names)
    :not_sent(sender, text) => ["{names.of(sender)} can't send {quoted(text)}: the radio is off"]
  }

  "{stamp}{lines.join("\n" + " ".repeat(stamp.size + 2))}\n"
}

fn clock_text(time: Duration) -> Text {
  seconds = time.seconds()
  "{seconds / 3600}:{(seconds / 60 % 60).zero_pad(2)}:{(seconds % 60).zero_pad(2)}"
}

fn quoted(text: Str) -> Text { "\"{printf.replace_control_chars(text)}\"" }

fn power_text(power: Power?) -> Str {
  match power {
    some(:backup) => "is on backup power"
    some(:battery) => "is on a battery"
    some(:unwilling) => "is unwilling to repeat"
    none => "goes off"
  }
}

fn link_text(change: LinkChange, names: Names) -> Text {
  from = names.of(change.from)
  to = names.of(change.to)
  match change.link {
    :two_way => "{from} and {to} hear each other"
    :one_way => "{to} hears {from}, but {from} doesn't hear {to}"
    :cut => "{from} and {to} don't hear each other"
  }
}

fn delivery_lines(delivery: Delivery, names: Names) -> List<Text> {
  repeats = delivery.repeats.map(
    repeat => "{names.of(repeat.repeater)} (for {names.of(repeat.heard_from)})"
  )
  var lines: List<Text> = ["repeated by {list_text(repeats)}"]
  for reason in Miss.all {
    missed = delivery.misses.filter(((_, miss)) => miss == reason).map(((home, _)) => home)
    if not missed.is_empty() {
      lines.push("missed by {names.list(missed)} ({reason.explanation})")
    }
  }

  lines.push("{tally_text(delivery.by_repeaters)}; flooding: {tally_text(delivery.by_flooding)}")
  lines
}

fn tally_text(tally: Tally) -> Text { "{reach_text(tally.reached)} in {airtime_text(tally.bytes)}" }

fn reach_text(reached: Int) -> Text { "{reached.with_noun("home", "homes")} reached" }

fn airtime_text(bytes: i128) -> Text { "{airtime.seconds(bytes).to_fixed(1)}s" }

fn batteries(history: History, names: Names) -> Text {
  var repeats = List.filled(names.by_id.size, 0)
  for entry in history.entries {
    if entry.happening is :sent(_, _, delivery) {
      for repeat in delivery.repeats { repeats[repeat.repeater] += 1 }
    }
  }

  var rows: List<List<Text>> = [["Battery", "Repeats", "At the end", "With flooding"]]
  for battery in history.batteries {
    rows.push([
      names.of(battery.home),
      "{repeats[battery.home]}",
      charge_text(battery.at_end),
      charge_text(battery.with_flooding),
    ])
  }

  unicode.format_table(rows, [])
}

fn charge_text(charge: Charge) -> Text {
  match charge {
    :left(left) => "{clock_text(left)} left"
    :flat_at(time) => "flat at {clock_text(time)}"
  }
}

// Adds up all the messages, by repeaters and by flooding through the same radios.
fn total_tallies(history: History) -> (Tally, Tally) {
  var by_repeaters = Tally {}, by_flooding = Tally {}
  for entry in history.entries {
    if entry.happening is :sent(_, _, delivery) {
      by_repeaters.add(delivery.by_repeaters)
      by_flooding.add(delivery.by_flooding)
    }
  }

  (by_repeaters, by_flooding)
}

// Flooding needs no greetings, so their airtime counts against the repeaters.
fn totals(by_repeaters: Tally, by_flooding: Tally, greeting_bytes: i128) -> Text {
  rows: List<List<Text>> = [
    ["Totals", "Repeaters", "Flooding"],
    ["Homes reached", "{by_repeaters.reached}", "{by_flooding.reached}"],
    ["Repeats", "{by_repeaters.repeats}", "{by_flooding.repeats}"],
    ["Repeats on a battery", "{by_repeaters.battery_repeats}", "{by_flooding.battery_repeats}"],
    ["Message airtime", airtime_text(by_repeaters.bytes), airtime_text(by_flooding.bytes)],
    ["Greeting airtime", airtime_text(greeting_bytes), airtime_text(0)],
    [
      "All airtime",
      airtime_text(greeting_bytes + by_repeaters.bytes),
      airtime_text(by_flooding.bytes),
    ],
  ]
  unicode.format_table(rows, [:left, :right, :right])
}
