// Reads the file that gives the homes, their links and what happens to them.
import time
import ./links { Link }
import ./radio { Power }
import ./repeaters { Id }
import ./supply { Lifetime }

// A power of none means that the radio is off. With no charge, it never runs down.
pub data Home { name: Text, power: Power?, charge: Lifetime? = none, favorite: Id? = none }
pub data LinkChange { from: Id, to: Id, link: Link }

// These happen the same way with repeaters as with flooding.
pub type Change =
  | set_power(home: Id, power: Power?)
  | set_charge(home: Id, charge: Lifetime)
  | set_link(LinkChange)

pub type Action = change(Change) | send(sender: Id, text: Text) | wait

pub data Event { time: Duration, action: Action }

// A home's id is its position in `homes`. The events are in the order that they happen.
pub data Scenario { homes: List<Home> = [], links: List<LinkChange> = [], events: List<Event> = [] }

pub data InvalidLine { number: Int, problem: Text }

type Problem { message: Text }

pub fn parse(input: [u8]) -> Scenario {
  var parser = Parser {}, number = 0
  without_byte_order_mark = input.strip_prefix("\u{FEFF}") else input
  with_plain_ends = without_byte_order_mark.replace("\r\n", "\n").replace("\r", "\n")
  for line in with_plain_ends.split('\n') {
    number += 1
    parser.read_line(line) catch e { fail InvalidLine { number, problem: e.message } }
  }

  // The sort is stable, so events at the same time stay in the file's order.
  parser.scenario.events.sort_by(event => event.time)
  take parser.scenario
}

type Parser { scenario: Scenario = Scenario {}, ids: Map<Text, Id> = Map() }

fn Parser.read_line(edit self, bytes: [u8]) {
  text = bytes.utf8() else fail Problem { message: "the line isn't UTF-8" }
  var line = Line { rest: text.trim() }
  if line.rest.is_empty() or line.rest.starts_with("#") { return }

  keyword = line.word("a keyword")
  if keyword == "home" {
    @read_home(edit line)
  } else if keyword == "charge" {
    home = @read_id(edit line)
    @scenario.homes[home].charge = line.lifetime()
  } else if keyword == "favorite" {
    @read_favorite(edit line)
  } else if keyword == "at" {
    @read_event(edit line)
  } else {
    link = link_named(keyword)
      else fail expected("home, charge, favorite, link, oneway, cut or at", keyword)
    @scenario.links.append(@read_links(edit line, link))
  }

  if not line.rest.is_empty() { fail expected("the end of the line", line.rest) }
}

fn Parser.read_home(edit self, edit line: Line) {
  name = line.word("a name")
  if @ids.has(name) {
    fail Problem { message: "there's already a home called {name}" }
  }

  power = line.power()
  @ids[name] = @scenario.homes.size
  @scenario.homes.push(Home { name, power })
}

fn Parser.read_favorite(edit self, edit line: Line) {
  home = @read_id(edit line)
  favorite = @read_id(edit line)
  if favorite == home { fail Problem { message: "a home can't be its own favorite" } }

  @scenario.homes[home].favorite = favorite
}

fn Parser.read_event(edit self, edit line: Line) {
  at = line.time()
  actions: List<Action> = match line.word("an event") {
    "set" => [:change(:set_power(@read_id(edit line), line.power()))]
    "charge" => [:change(:set_charge(@read_id(edit line), line.lifetime()))]
    "send" => [:send(@read_id(edit line), line.remainder("a message"))]
    "wait" => [:wait]
    keyword => {
      link = link_named(keyword)
        else fail expected("send, set, charge, link, oneway, cut or wait", keyword)
      @read_links(edit line, link).map(change => Action.change(:set_link(change)))
    }
  }

  for action in take actions { @scenario.events.push(Event { time: at, action }) }
}

// Reads a home, and then one or more others that it has this kind of link to.
fn Parser.read_links(self, edit line: Line, link: Link) -> List<LinkChange> {
  from = @read_id(edit line)
  var changes = List<LinkChange>()
  while changes.is_empty() or not line.rest.is_empty() {
    to = @read_id(edit line)
    if to == from {
      fail Problem { message: "a home can't have a link to itself" }
    }

    changes.push(LinkChange { from, to, link })
  }

  changes
}

fn Parser.read_id(self, edit line: Line) -> Id {
  name = line.word("a home's name")
  @ids.get(name) else fail Problem { message: "no home called {name} comes before this line" }
}

table link_named(keyword: Str) -> Link? {
  "link"   => :two_way
  "oneway" => :one_way
  "cut"    => :cut
  else     => none
}

// The part of a line that hasn't been read, with no spaces at either end.
type Line { rest: Str }

const blank = ascii_set(" \t")

fn Line.word(edit self, wanted: Str) -> Text {
  @text_before(@rest.find_in(blank) else @rest.size, wanted)
}

fn Line.remainder(edit self, wanted: Str) -> Text { @text_before(@rest.size, wanted) }

fn Line.text_before(edit self, end: Size, wanted: Str) -> Text {
  if @rest.is_empty() {
    fail Problem { message: "expected {wanted}, but the line ends" }
  }

  text = copy @rest[..end]
  @rest = @rest[end..].trim()
  text
}

fn Line.power(edit self) -> Power? {
  wanted = "backup, battery, unwilling or off"
  word = @word(wanted)
  if word == "off" { return none }
  power = Power.from_name(word) else fail expected(wanted, word)
  power
}

fn Line.time(edit self) -> Duration {
  wanted = "a time from the start, such as 90s or 1h30m"
  word = @word(wanted)
  at = time.parse_duration(word) else fail expected(wanted, word)
  if at < 0s { fail expected(wanted, word) }
  at
}

fn Line.lifetime(edit self) -> Lifetime {
  wanted = "a charge above zero, such as 8h or 1h30m"
  word = @word(wanted)
  length = time.parse_duration(word) else fail expected(wanted, word)
  Lifetime.of(length) else fail expected(wanted, word)
}

fn expected(wanted: Str, found: Str) -> Problem {
  Problem { message: "expected {wanted}, but found \"{found}\"" }
}
