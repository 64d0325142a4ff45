import random
import ./drawn

const three_homes = "home Ada backup\nhome Bo unwilling\nhome Cy off\n"

test "homes and links are read, whatever the spacing and line endings" {
  text = "\u{FEFF}# A street\r\n\r\n{three_homes}  link Ada\tBo   Cy \r\noneway Cy Bo\ncut Ada Cy"
  expect parse(text) == Scenario {
    homes: [
      Home { name: "Ada", power: :backup },
      Home { name: "Bo", power: :unwilling },
      Home { name: "Cy", power: none },
    ],
    links: [
      LinkChange { from: 0, to: 1, link: :two_way },
      LinkChange { from: 0, to: 2, link: :two_way },
      LinkChange { from: 2, to: 1, link: :one_way },
      LinkChange { from: 0, to: 2, link: :cut },
    ],
  }
}

test "events are put in order of time, and ties keep the file's order" {
  events = """
    at 1h30m wait
    at 5m set Cy battery
    at 5m send Cy Water at  #4, ask for Zoë
    at 0s oneway Bo Ada
    """
  expect parse(three_homes + events).events == [
    Event { time: 0s, action: :change(:set_link(LinkChange { from: 1, to: 0, link: :one_way })) },
    Event { time: 5m, action: :change(:set_power(2, :battery)) },
    Event { time: 5m, action: :send(2, "Water at  #4, ask for Zoë") },
    Event { time: 90m, action: :wait },
  ]
}

test "a later charge line replaces an earlier one, and one with a time is an event" {
  plan = parse(three_homes + "charge Bo 10h\nat 3m charge Cy 8h\ncharge Bo 1m30s")
  expect plan.homes.map(home => home.charge) == [none, 90s, none]
  expect plan.events == [Event { time: 3m, action: :change(:set_charge(2, 8h)) }]
}

test "a later favorite line replaces an earlier one, wherever it comes" {
  plan = parse(three_homes + "favorite Bo Ada\nfavorite Cy Bo\nat 3m wait\nfavorite Bo Cy")
  expect plan.homes.map(home => home.favorite) == [none, 2, 1]
}

fn problem_with(line: Str) -> Text {
  _ = parse(three_homes + line) catch e { return e.problem }
  "no problem"
}

test problem_with {
  "house Di backup"     => `expected home, charge, favorite, link, oneway, cut or at, but found "house"`
  "home"                => "expected a name, but the line ends"
  "home Ada battery"    => "there's already a home called Ada"
  "home Di solar"       => `expected backup, battery, unwilling or off, but found "solar"`
  "home Di backup too"  => `expected the end of the line, but found "too"`
  "link Ada"            => "expected a home's name, but the line ends"
  "link Ada ada"        => "no home called ada comes before this line"
  "link Ada Bo Ada"     => "a home can't have a link to itself"
  "at 5 wait"           => `expected a time from the start, such as 90s or 1h30m, but found "5"`
  "at -5m wait"         => `expected a time from the start, such as 90s or 1h30m, but found "-5m"`
  "at 99999y wait"      => `expected a time from the start, such as 90s or 1h30m, but found "99999y"`
  "at 5m"               => "expected an event, but the line ends"
  "at 5m shout Ada"     => `expected send, set, charge, link, oneway, cut or wait, but found "shout"`
  "at 5m send Ada "     => "expected a message, but the line ends"
  "charge Di 1h"        => "no home called Di comes before this line"
  "charge Ada"          => "expected a charge above zero, such as 8h or 1h30m, but the line ends"
  "charge Ada 0s"       => `expected a charge above zero, such as 8h or 1h30m, but found "0s"`
  "charge Ada 8"        => `expected a charge above zero, such as 8h or 1h30m, but found "8"`
  "charge Ada 1h 30m"   => `expected the end of the line, but found "30m"`
  "at 0s charge Bo -1h" => `expected a charge above zero, such as 8h or 1h30m, but found "-1h"`
}

test "a favorite line names two different homes, and has no time" {
  expect problem_with("favorite Bo Bo") == "a home can't be its own favorite"
  expect problem_with(each("favorite Di Bo", "favorite Bo Di"))
    == "no home called Di comes before this line"
  expect problem_with(each("favorite", "favorite Bo"))
    == "expected a home's name, but the line ends"
  expect problem_with("favorite Ada Bo Cy") == `expected the end of the line, but found "Cy"`
  expect problem_with("at 5m favorite Ada Bo")
    == `expected send, set, charge, link, oneway, cut or wait, but found "favorite"`
}

test "a mistake is reported with its line's number" {
  expect parse(concat(["# A street\n\nhome ", [u8(0xFF)], " backup"])) fails InvalidLine {
    number: 3,
    problem: "the line isn't UTF-8",
  }
}

fn with_drawn_ends(lines: [Text], edit rng: random.Rng) -> Text {
  var file = ""
  for at, line in lines {
    file.add(line)
    var ends: List<Text> = ["\r", "\r\n"]
    if not file.ends_with("\r") { ends.push("\n") }  // The two would make one line end.
    if at == lines.size - 1 { ends.push("") }
    file.add(ends[rng.below(ends.size)])
  }

  file
}

test "a file reads the same, and so does a mistake in it, whichever line ends it uses" (seed: u32) {
  town = drawn.town(seed, has_charges: true, has_favorites: true)
  var rng = random.new(seed), lines = town.file.lines().map(line => copy line)
  for extra in ["", "", "", " ", "# A comment"] { lines.insert(rng.below(lines.size + 1), extra) }
  expect parse(with_drawn_ends(lines, edit rng)) == town.plan

  at = rng.below(lines.size + 1)
  lines.insert(at, "home")
  _ = parse(with_drawn_ends(lines, edit rng)) catch e {
    expect e == InvalidLine { number: at + 1, problem: "expected a name, but the line ends" }
    return
  }

  panic("the mistake wasn't noticed")
}
