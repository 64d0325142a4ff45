// Checks a report, line by line, against the town that it's about. The spec leaves the radios a
// choice of repeaters, so that's read from the report and judged. The figures come from README.md
// and NOTES.md, and none from the code.
import ./beliefs { Beliefs }
import ./drawn { Town, names }
import ./meters { Meters }
import ./model { World }
import ./repeaters { Id }
import ./scenario { Event }

pub fn check(town: Town, report: Str) {
  var audit = Audit.start(town, report)
  for event in town.plan.events {
    audit.check_appointments_until(event.time)
    audit.check_event(event)
    audit.check_notices()
  }

  (flooded, reached) = meters.after_flooding(town.plan, town.low_at)
  audit.check_batteries(flooded)
  audit.check_totals()
  audit.check_flooding_from_start(reached)
  expect audit.lines == []
}

type Audit {
  lines: List<Text>,  // those that haven't been checked, with single spaces between their words
  interval: Duration,
  world: World,
  batteries: Meters,
  beliefs: Beliefs = Beliefs {},
  appointed: List<List<Id>> = [],
  turn: Int = 0,
  caught_up_at: Duration = 0s,  // with the links, and which radios are on and willing
  chosen_by: Duration = 0s,     // when they have caught up with which batteries are low, too
  repeat_counts: Map<Id, Int> = Map(),
  greeting_bytes: Int = 0,
  by_repeaters: Cost = Cost {},
  by_flooding: Cost = Cost {},
}

data Cost { reached: Int = 0, repeats: Int = 0, on_battery: Int = 0, bytes: Int = 0 }

fn Cost.add(edit self, other: Cost) {
  @reached += other.reached
  @repeats += other.repeats
  @on_battery += other.on_battery
  @bytes += other.bytes
}

// Takes the next line, which has to begin with `start`, and returns the rest of it.
fn Audit.line_after(edit self, start: Str) -> Text {
  line = @lines.remove(0)
  expect line.first_bytes(start.size) == start
  line[start.size..]
}

fn Audit.expect_line(edit self, expected: Str) { expect @lines.remove(0) == expected }

// Reads and checks the repeaters that the radios have when the clock starts.
fn Audit.start(town: Town, report: Str) -> Audit {
  var world = World.new(town.plan.homes.size)
  batteries = Meters.new(town.plan, town.low_at)
  batteries.show(edit world)
  for change in town.plan.links { world.set_link(change.from, change.to, change.link) }
  for id, home in town.plan.homes {
    if home.favorite is some(favorite) { world.favorites[id] = favorite }
  }

  var audit = Audit {
    lines: report.lines().map(line => line.words().list().join(" ")).filter(line => line != ""),
    interval: town.interval,
    world,
    batteries,
  }

  audit.expect_line("Home Power Repeaters at the start")
  for home in town.plan.homes {
    audit.appointed.push(ids_in(audit.line_after("{home.name} {home.power?.name else "off"} ")))
  }

  audit.expect_right_repeaters()
  audit.beliefs = Beliefs.new(world, audit.appointed)
  audit
}

fn Audit.expect_right_repeaters(self) {
  for home, chosen in @appointed { @world.expect_right_repeaters(home, chosen) }
}

// A radio can only announce new repeaters when it's its turn to greet.
fn Audit.check_appointments_until(edit self, end: Duration) {
  loop {
    home = Id(@turn % @appointed.size)
    time = @interval * @turn / @appointed.size
    @batteries.listen_until(min(time, end))
    @check_notices()
    if time >= end { break }

    start = "{stamp(time)} {names[home]} appoints "
    if @lines[0].starts_with(start) {
      line = @line_after(start)
      chosen = ids_in(line.cut_text(" (was ").0)
      expect line == "{name_list(chosen.sorted())} (was {name_list(@appointed[home])})"
      expect chosen != @appointed[home] and time < max(@caught_up_at, @chosen_by)
      @appointed[home] = chosen
    }

    if @world.is_on(home) {
      bytes = 12 + 3 * @beliefs.greet(@world, @turn, home, @appointed[home])
      @greeting_bytes += bytes
      @batteries.transmit([home], bytes)
      @check_notices()
    } else {
      expect @appointed[home] == []
    }

    @turn += 1
  }

  if end >= max(@caught_up_at, @chosen_by) { @expect_right_repeaters() }
}

// Expects a line for each battery that has run low or flat. Running low gives the radios no time to
// catch up before messages have to get through (rule 6).
fn Audit.check_notices(edit self) {
  for notice in replace(edit @batteries.notices, []) {
    @expect_line("{stamp(notice.time)} {names[notice.home]} {notice.words}")
    @chosen_by = notice.time + 6 * @interval
    if notice.words == "goes flat" {
      @switch_off(notice.home)
      @caught_up_at = notice.time + 6 * @interval
    }
  }

  @batteries.show(edit @world)
}

fn Audit.switch_off(edit self, home: Id) {
  @appointed[home] = []
  @beliefs.forget_all(home)
}

fn Audit.check_event(edit self, event: Event) {
  at = stamp(event.time)
  match event.action {
    :change(:set_power(home, power)) => {
      _ = @line_after("{at} {names[home]} ")
      @batteries.set(home, power)
      if power is none { @switch_off(home) }
      @caught_up_at = event.time + 6 * @interval
    }
    :change(:set_charge(home, charge)) => {
      @expect_line("{at} {names[home]} gets a charge of {stamp(charge)}")
      @batteries.left[home] = charge
      @chosen_by = event.time + 6 * @interval
      if not @world.is_on(home) { @caught_up_at = @chosen_by }
    }
    :change(:set_link(change)) => {
      _ = @line_after("{at} ")
      @world.set_link(change.from, change.to, change.link)
      @caught_up_at = event.time + 6 * @interval
    }
    :send(sender, text) if @world.is_on(sender) => {
      @expect_line("{at} {names[sender]} sends \"{text}\"")
      @check_delivery(sender, text, is_caught_up: event.time >= @caught_up_at)
    }
    :send(sender, text) =>
      @expect_line("{at} {names[sender]} can't send \"{text}\": the radio is off")
    :wait => {}
  }
}

fn Audit.check_delivery(edit self, sender: Id, text: Str, is_caught_up: Bool) {
  repeated = @read_repeats(sender)
  reached = @world.homes().filter(home => {
    home != sender and (repeated + [sender]).any(from => @world.hears(home, from))
  })

  by_two_way = @world.joined_to(sender, (from, to) => @world.is_two_way(from, to))
  flooded = @world.joined_to(sender, (from, to) => @world.hears(to, from))
  by_anyone = @world.joined_through(@world.homes(), sender, (from, to) => @world.hears(to, from))
  if is_caught_up { expect Set.of(reached).has_all(by_two_way) }  // rule 6

  var missed = @world.homes().filter(home => home != sender and not reached.has(home))
  @expect_missed(edit missed, @world.homes().filter(home => not @world.is_on(home)), "radio is off")
  @expect_missed(edit missed, by_two_way.keys(), "the radios hadn't caught up with a change")
  @expect_missed(edit missed, flooded.keys(), "beyond a one-way link")
  @expect_missed(edit missed, by_anyone.keys(), "beyond an unwilling radio")
  @expect_missed(edit missed, @world.homes(), "out of reach")

  cost = @cost(reached.size, repeated, text)
  flooding = @cost(flooded.size, flooded.keys().filter(home => @world.is_willing(home)), text)
  expect cost.bytes <= flooding.bytes  // rule 7
  @expect_line("{cost_text(cost)}; flooding: {cost_text(flooding)}")
  @by_repeaters.add(cost)
  @by_flooding.add(flooding)
  for home in repeated { @repeat_counts.increment(home) }
  @batteries.transmit(repeated + [sender], 12 + text.bytes.size)
}

// Returns the radios that repeated, having checked rule 5.
fn Audit.read_repeats(edit self, sender: Id) -> List<Id> {
  var transmitted: List<Id> = [sender]
  repeats = items_in(@line_after("repeated by ")).map(repeat => {
    (name, asker) = repeat.trim_suffix(")").cut_text(" (for ")
    (id_of(name), id_of(asker else ""))
  })

  expect repeats == @beliefs.repeats(@world, sender)
  for (repeater, from) in repeats {
    expect transmitted.has(from) and @world.hears(repeater, from)
    expect @world.is_willing(repeater) and not transmitted.has(repeater)
    transmitted.push(repeater)
  }

  transmitted.split_off(1)
}

// Expects `reason` for the homes in `missed` that it `fits`, and takes them out.
fn Audit.expect_missed(edit self, edit missed: List<Id>, fits: [Id], reason: Str) {
  homes = missed.filter(home => fits.has(home))
  if not homes.is_empty() { @expect_line("missed by {name_list(homes)} ({reason})") }
  missed.retain(home => not fits.has(home))
}

fn Audit.cost(self, reached: Int, repeated: [Id], text: Str) -> Cost {
  Cost {
    reached,
    repeats: repeated.size,
    on_battery: repeated.count(home => @world.powers[home] == :battery),
    bytes: (repeated.size + 1) * (12 + text.bytes.size),
  }
}

fn Audit.check_batteries(edit self, flooded: Meters) {
  charged = @world.homes().filter(home => @batteries.left[home] is not none)
  if not charged.is_empty() { @expect_line("Battery Repeats At the end With flooding") }
  for home in charged {
    ends = "{end_text(@batteries, home)} {end_text(flooded, home)}"
    @expect_line("{names[home]} {@repeat_counts.get(home) else 0} {ends}")
  }
}

fn end_text(batteries: Meters, home: Id) -> Text {
  left = batteries.left[home] else panic("the home was given a charge")
  if left == 0s { "flat at {stamp(batteries.ran_out_at[home])}" } else { "{stamp(left)} left" }
}

fn Audit.check_totals(edit self) {
  (ours, flooding) = (@by_repeaters, @by_flooding)
  @expect_line("Totals Repeaters Flooding")
  @expect_line("Homes reached {ours.reached} {flooding.reached}")
  @expect_line("Repeats {ours.repeats} {flooding.repeats}")
  @expect_line("Repeats on a battery {ours.on_battery} {flooding.on_battery}")
  @expect_line("Message airtime {airtime(ours.bytes)} {airtime(flooding.bytes)}")
  @expect_line("Greeting airtime {airtime(@greeting_bytes)} 0.0s")
  @expect_line("All airtime {airtime(@greeting_bytes + ours.bytes)} {airtime(flooding.bytes)}")
}

// What flooding would really have reached is in the totals, or else on a line of its own.
fn Audit.check_flooding_from_start(edit self, reached: Int) {
  if reached == @by_flooding.reached { return }
  @expect_line(
    "Flooding from the start: {reach_text(reached)}, as batteries go flat at other times"
  )
}

fn cost_text(cost: Cost) -> Text { "{reach_text(cost.reached)} in {airtime(cost.bytes)}" }

fn reach_text(count: Int) -> Text {
  "{count} {if count == 1 { "home" } else { "homes" }} reached"
}

// To the nearest tenth of a second, at 1,200 bits a second.
fn airtime(bytes: Int) -> Text {
  tenths = (bytes * 8 + 60) / 120
  "{tenths / 10}.{tenths % 10}s"
}

fn stamp(time: Duration) -> Text {
  "{time / 1h}:{(time / 1m % 60).zero_pad(2)}:{(time / 1s % 60).zero_pad(2)}"
}

fn name_list(homes: [Id]) -> Text {
  if homes.is_empty() { "nobody" } else { homes.map(home => copy names[home]).join(", ") }
}

fn items_in(list: Str) -> List<Text> {
  if list == "nobody" { [] } else { list.split_text(", ").map(item => copy item) }
}

fn ids_in(list: Str) -> List<Id> { items_in(list).map(name => id_of(name)) }

fn id_of(name: Str) -> Id {
  names.find(name) else panic("the report only names the town's homes")
}
