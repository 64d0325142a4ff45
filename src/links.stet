// Who can really hear whom. The radios never see this.
import ./repeaters { Id }

// A one-way link carries from its first home to its second.
pub type Link = two_way | one_way | cut

pub type Links { listeners: List<Set<Id>> }
  claim every home, heard_by in @listeners { not heard_by.has(Id(home)) }

pub fn Links.new(home_count: Size) -> Links {
  Links { listeners: List.filled(home_count, Set<Id>()) }
}

pub spec fn Links.is_heard(self, from: Id, to: Id) -> Bool {
  from < @listeners.size and @listeners[from].has(to)
}

// Replaces whatever link the two homes had.
pub fn Links.set(edit self, from: Id, to: Id, link: Link) {
  require from != to
  claim @is_heard(from, to) == (link != :cut) and @is_heard(to, from) == (link == :two_way)
  claim every a: Id, b: Id {
    (a, b) == (from, to) or (a, b) == (to, from) or @is_heard(a, b) == (old self).is_heard(a, b)
  }

  if link == :cut { @listeners[from].swap_remove(to) } else { @listeners[from].add(to) }
  if link == :two_way { @listeners[to].add(from) } else { @listeners[to].swap_remove(from) }
}

pub fn Links.carries(self, from: Id, to: Id) -> Bool { @listeners[from].has(to) }

// These are sorted, so that a run doesn't depend on the order in which the links were made.
pub fn Links.listeners_of(self, transmitter: Id) -> List<Id> {
  claim every listener: Id { result.has(listener) == @is_heard(transmitter, listener) }
  claim result.all_distinct(listener => listener)

  @listeners[transmitter].keys().sorted()
}
