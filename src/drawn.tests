// Draws a small neighborhood and what happens in it, and writes the file that the command reads.
import random
import ./links { Link }
import ./model
import ./scenario { Action, Event, Home, LinkChange, Scenario }
import ./supply { Lifetime }
import ./repeaters { Id }

// `file` and `options` are how the command is told of the rest.
pub data Town { plan: Scenario, interval: Duration, low_at: Duration, file: Text, options: Text }

// These aren't in alphabetical order, so that sorting by name would be noticed.
pub const names: List<Text> = ["Di", "Ada", "Zoë", "Bo", "Ivo", "Cy", "Eve", "Hana", "Gus", "Finn"]

const intervals: List<(Text, Duration)> = [
  ("", 5m),
  ("--greet-every 1s", 1s),
  ("--greet-every 7s", 7s),
  ("--greet-every 90.5s", 90.5s),
  ("--greet-every 2h", 2h),
]

pub fn town(seed: u32, has_charges: Bool, has_favorites: Bool = false) -> Town {
  var rng = random.new(seed), plan = Scenario {}
  (options, interval) = intervals[rng.below(intervals.size)]
  home_count = 1 + max(rng.below(names.size), rng.below(names.size))
  for name in names[..home_count] {
    plan.homes.push(Home { name, power: model.draw_power(edit rng) })
  }

  for _ in 0..home_count * home_count {
    if draw_link_change(home_count, edit rng) is some(change) { plan.links.push(change) }
  }

  var time = 0s
  for _ in 0..rng.below(12) {
    time = draw_next_time(time, interval, home_count, edit rng)
    for _ in 0..=rng.below(4) {
      plan.events.push(Event { time, action: draw_action(home_count, edit rng) })
    }
  }

  var low_at = 1h, low_option = ""
  if has_charges {
    if rng.below(4) > 0 {
      low_at = 1s * (1 + rng.below(10 * round_drain(interval).seconds()))
      low_option = " --low-at {low_at.seconds()}s"
    }

    add_charges(edit plan, interval, low_at, edit rng)
  }

  if has_favorites { add_favorites(edit plan, edit rng) }
  Town { file: file_text(plan, edit rng), plan, interval, low_at, options: options + low_option }
}

// A favorite seldom matters by chance, so half are given a rival that does the same job.
fn add_favorites(edit plan: Scenario, edit rng: random.Rng) {
  for _ in 0..plan.homes.size {
    var homes = List.filled_by(plan.homes.size, home => Id(home))
    rng.shuffle(edit homes)
    [home, favorite, rival, far, ..] = homes else return
    plan.homes[home].favorite = favorite
    if rng.below(2) == 0 { continue }
    plan.homes[favorite].power = plan.homes[rival].power
    for (from, to) in [(home, favorite), (home, rival), (far, favorite), (far, rival)] {
      plan.links.push(LinkChange { from, to, link: :two_way })
    }
  }
}

// About what a round takes from a battery.
fn round_drain(interval: Duration) -> Duration { interval + 20s }

fn add_charges(edit plan: Scenario, interval: Duration, low_at: Duration, edit rng: random.Rng) {
  for edit home in plan.homes {
    if rng.below(3) > 0 { home.charge = draw_charge(interval, low_at, edit rng) }
  }

  for at in reverse 0..plan.events.size {
    if rng.below(5) > 0 { continue }
    action: Action =
      :change(:set_charge(rng.below(plan.homes.size), draw_charge(interval, low_at, edit rng)))
    plan.events.insert(at + rng.below(2), Event { time: plan.events[at].time, action })
  }
}

// Whole intervals and seconds make batteries drop together, and just as greetings are due.
fn draw_charge(interval: Duration, low_at: Duration, edit rng: random.Rng) -> Lifetime {
  length = match rng.below(4) {
    0 => interval * rng.below(3)
    1 => 1s * rng.below(60)
    else => 1us * rng.below(40 * round_drain(interval).micros())
  }

  if length == 0s or rng.below(2) == 0 { low_at + length } else { length }
}

fn draw_link_change(home_count: Int, edit rng: random.Rng) -> LinkChange? {
  from = rng.below(home_count)
  to = rng.below(home_count)
  if from == to { return none }
  LinkChange { from, to, link: model.draw_link(edit rng) }
}

fn draw_next_time(
  now: Duration,
  interval: Duration,
  home_count: Int,
  edit rng: random.Rng,
) -> Duration {
  match rng.below(6) {
    0 => now
    1 => now + 6 * interval  // the least that the radios are given to catch up
    2 => now + 1us * rng.below(20 * interval.micros())
    3 => {
      // This is just when a greeting is due, or a microsecond later.
      turn = now.micros() * home_count / interval.micros() + 1 + rng.below(3 * home_count)
      1us * (turn * interval.micros() / home_count + rng.below(2))
    }
    else => now + 1us * rng.below(3 * interval.micros())
  }
}

fn draw_action(home_count: Int, edit rng: random.Rng) -> Action {
  home = rng.below(home_count)
  match rng.below(5) {
    0 => :change(:set_power(home, model.draw_power(edit rng)))
    1 => if draw_link_change(home_count, edit rng) is some(change) {
      :change(:set_link(change))
    } else {
      :wait
    }
    else => :send(home, "Café{" is open".repeat(rng.below(8))}")
  }
}

// Only events at the same time have to stay in order, so the rest are shuffled.
fn file_text(plan: Scenario, edit rng: random.Rng) -> Text {
  var moments = plan.events.group_by(event => event.time).values()
  rng.shuffle(edit moments)
  homes = plan.homes.map(home => "home {home.name} {home.power?.name else "off"}")
  charges = plan.homes.filter_map(home => {
    home.charge.map(charge => "charge {home.name} {charge.micros()}us")
  })

  favorites = plan.homes.filter_map(home => {
    home.favorite.map(favorite => "favorite {home.name} {names[favorite]}")
  })

  events = moments.join([]).map(event => "at {event.time.micros()}us {action_text(event.action)}")
  (homes + charges + plan.links.map(link_text) + events + favorites).join("\n")
}

fn action_text(action: Action) -> Text {
  match action {
    :change(:set_power(home, power)) => "set {names[home]} {power?.name else "off"}"
    :change(:set_charge(home, charge)) => "charge {names[home]} {charge.micros()}us"
    :change(:set_link(change)) => link_text(change)
    :send(sender, text) => "send {names[sender]} {text}"
    :wait => "wait"
  }
}

fn link_text(change: LinkChange) -> Text {
  "{keyword(change.link)} {names[change.from]} {names[change.to]}"
}

table keyword(link: Link) -> Str {
  :two_way => "link"
  :one_way => "oneway"
  :cut     => "cut"
}
