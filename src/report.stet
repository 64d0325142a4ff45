// Puts a run's history into words.
import printf
import unicode
import ./airtime
import ./history { Battery, Delivery, Entry, History, Tally, Total }
import ./misses { Miss }
import ./radio { Power }
import ./repeaters { Id }
import ./scenario { Home, LinkChange }
import ./supply { Charge }

pub fn write(homes: [Home], history: History) -> Text {
  if homes.is_empty() { return "There are no homes.\n" }

  // The names come from the file, and mustn't be able to control the terminal.
  names = Names { by_id: homes.map(home => printf.replace_control_chars(home.name)) }
  var sections: List<Text> = [first_repeaters(homes, history, names)]
  if not history.entries.is_empty() {
    sections.push(history.entries.map(entry => entry_text(entry, names)).join(""))
  }

  batteries = history.batteries()
  if not batteries.is_empty() { sections.push(batteries_table(batteries, names)) }
  (by_repeaters, by_flooding) = history.totals()
  sections.push(totals_table(by_repeaters, by_flooding))
  if history.flooded?.reached is some(reached) and reached != by_flooding.messages.reached {
    sections.push(
      "Flooding from the start: {reach_text(reached)}, as batteries go flat at other times\n"
    )
  }

  sections.join("\n")
}

type Names { by_id: List<Text> }

fn Names.of(self, home: Id) -> Str { @by_id[home] }

fn Names.list(self, homes: [Id]) -> Text { list_text(homes.map(home => copy @of(home))) }

fn list_text(items: [Text]) -> Text {
  if items.is_empty() { "nobody" } else { items.join(", ") }
}

fn first_repeaters(homes: [Home], history: History, names: Names) -> Text {
  var rows: List<List<Text>> = [["Home", "Power", "Repeaters at the start"]]
  for id, home in homes {
    rows.push([names.of(id), home.power?.name else "off", names.list(history.first_repeaters[id])])
  }

  unicode.format_table(rows, [])
}

fn entry_text(entry: Entry, names: Names) -> Text {
  stamp = "{clock_text(entry.time)}  "
  lines: List<Text> = match entry.happening {
    :changed(:set_power(home, power)) => ["{names.of(home)} {power_text(power)}"]
    :changed(:set_charge(home, charge)) => [
      "{names.of(home)} gets a charge of {clock_text(charge)}",
    ]
    :changed(:set_link(change)) => [link_text(change, names)]
    :dropped(home, :low) => ["{names.of(home)} runs low"]
    :dropped(home, :flat) => ["{names.of(home)} goes flat"]
    :appointed(home, now, before) => [
      "{names.of(home)} appoints {names.list(now)} (was {names.list(before)})",
    ]
    :sent(sender, text, delivery) =>
      ["{names.of(sender)} sends {quoted(text)}"] + delivery_lines(delivery, names)
    :not_sent(sender, text) => ["{names.of(sender)} can't send {quoted(text)}: the radio is off"]
  }

  "{stamp}{lines.join("\n" + " ".repeat(stamp.size + 2))}\n"
}

fn clock_text(time: Duration) -> Text {
  seconds = time.seconds()
  "{seconds / 3600}:{(seconds / 60 % 60).zero_pad(2)}:{(seconds % 60).zero_pad(2)}"
}

fn quoted(text: Str) -> Text { "\"{printf.replace_control_chars(text)}\"" }

fn power_text(power: Power?) -> Str {
  match power {
    some(:backup) => "is on backup power"
    some(:battery) => "is on a battery"
    some(:unwilling) => "is unwilling to repeat"
    none => "goes off"
  }
}

fn link_text(change: LinkChange, names: Names) -> Text {
  from = names.of(change.from)
  to = names.of(change.to)
  match change.link {
    :two_way => "{from} and {to} hear each other"
    :one_way => "{to} hears {from}, but {from} doesn't hear {to}"
    :cut => "{from} and {to} don't hear each other"
  }
}

fn delivery_lines(delivery: Delivery, names: Names) -> List<Text> {
  repeats = delivery.repeats.map(
    repeat => "{names.of(repeat.repeater)} (for {names.of(repeat.heard_from)})"
  )
  var lines: List<Text> = ["repeated by {list_text(repeats)}"]
  for reason in Miss.all {
    missed = delivery.misses.filter(((_, miss)) => miss == reason).map(((home, _)) => home)
    if not missed.is_empty() {
      lines.push("missed by {names.list(missed)} ({reason.explanation})")
    }
  }

  lines.push("{tally_text(delivery.by_repeaters)}; flooding: {tally_text(delivery.by_flooding)}")
  lines
}

fn tally_text(tally: Tally) -> Text { "{reach_text(tally.reached)} in {airtime_text(tally.bytes)}" }

fn reach_text(reached: Int) -> Text { "{reached.with_noun("home", "homes")} reached" }

fn airtime_text(bytes: i128) -> Text { "{airtime.seconds(bytes).to_fixed(1)}s" }

fn batteries_table(batteries: [Battery], names: Names) -> Text {
  var rows: List<List<Text>> = [["Battery", "Repeats", "At the end", "With flooding"]]
  for battery in batteries {
    rows.push([
      names.of(battery.home),
      "{battery.repeats}",
      charge_text(battery.at_end),
      charge_text(battery.with_flooding),
    ])
  }

  unicode.format_table(rows, [])
}

fn charge_text(charge: Charge) -> Text {
  match charge {
    :left(left) => "{clock_text(left)} left"
    :flat_at(time) => "flat at {clock_text(time)}"
  }
}

fn totals_table(by_repeaters: Total, by_flooding: Total) -> Text {
  (repeated, flooded) = (by_repeaters.messages, by_flooding.messages)
  rows: List<List<Text>> = [
    ["Totals", "Repeaters", "Flooding"],
    ["Homes reached", "{repeated.reached}", "{flooded.reached}"],
    ["Repeats", "{repeated.repeats}", "{flooded.repeats}"],
    ["Repeats on a battery", "{repeated.battery_repeats}", "{flooded.battery_repeats}"],
    ["Message airtime", airtime_text(repeated.bytes), airtime_text(flooded.bytes)],
    [
      "Greeting airtime",
      airtime_text(by_repeaters.greeting_bytes),
      airtime_text(by_flooding.greeting_bytes),
    ],
    ["All airtime", airtime_text(by_repeaters.all_bytes()), airtime_text(by_flooding.all_bytes())],
  ]
  unicode.format_table(rows, [:left, :right, :right])
}
