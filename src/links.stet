// Who can really hear whom. The radios never see this.
import ./repeaters { Id }

// A one-way link carries from its first home to its second.
pub type Link = two_way | one_way | cut

pub type Links { listeners: List<Set<Id>> }

pub fn Links.new(home_count: Size) -> Links {
  Links { listeners: List.filled(home_count, Set<Id>()) }
}

// Replaces whatever link the two homes had.
pub fn Links.set(edit self, from: Id, to: Id, link: Link) {
  require from != to

  if link == :cut { @listeners[from].swap_remove(to) } else { @listeners[from].add(to) }
  if link == :two_way { @listeners[to].add(from) } else { @listeners[to].swap_remove(from) }
}

pub fn Links.carries(self, from: Id, to: Id) -> Bool { @listeners[from].has(to) }

// These are sorted, so that a run doesn't depend on the order in which the links were made.
pub fn Links.listeners_of(self, transmitter: Id) -> List<Id> {
  @listeners[transmitter].keys().sorted()
}
