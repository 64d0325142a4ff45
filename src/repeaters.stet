// Chooses which of a radio's neighbors repeat for it.
part repeaters_lemmas

// A radio's number, which is also its home's.
pub type Id = Size

// The kinds of neighbor, from the least preferred to the most. One that's silent may have no power
// at all, whatever it last said.
pub table Kind | rank: Int {
  silent       | 0
  low_battery  | 1
  battery      | 2
  backup       | 3
}

// A neighbor that could repeat, and the homes two hops away that it would reach.
pub data Candidate { id: Id, kind: Kind, reaches: List<Id> }

pub spec fn is_covered(home: Id, chosen: [Candidate]) -> Bool {
  any repeater in chosen { repeater.reaches.has(home) }
}

// Says that `home` would no longer be covered if the repeater at `at` were removed.
pub spec fn depends_on(home: Id, chosen: [Candidate], at: Int) -> Bool {
  every other in 0..chosen.size { chosen[other].reaches.has(home) == (other == at) }
}

// Says that no candidate that's preferred to `kind` reaches `home`.
pub spec fn is_beyond_better(home: Id, kind: Kind, candidates: [Candidate]) -> Bool {
  every candidate in candidates {
    not (candidate.kind.rank > kind.rank and candidate.reaches.has(home))
  }
}

// Says that `favorite` is of the same kind as the repeater at `at`, and that the same homes would
// be covered with it in that one's place.
spec fn could_replace(favorite: Candidate, chosen: [Candidate], at: Int) -> Bool {
  0 <= at < chosen.size
    and chosen[at].id != favorite.id
    and chosen[at].kind == favorite.kind
    and every home in chosen[at].reaches {
      favorite.reaches.has(home) or not depends_on(home, chosen, at)
    }
}

// Says that the repeater at `at` is the latest of those that `favorite` could replace.
spec fn gives_way(favorite: Candidate, chosen: [Candidate], at: Int) -> Bool {
  could_replace(favorite, chosen, at) and every other in 0..chosen.size {
    if could_replace(favorite, chosen, other) { chosen[other].id <= chosen[at].id }
  }
}

// Says that `chosen` has `favorite` and not the usual repeater at `at`, and that any other newcomer
// is of a better kind than the favorite.
spec fn has_swapped(chosen: [Candidate], usual: [Candidate], favorite: Candidate, at: Int) -> Bool {
  0 <= at < usual.size
    and chosen.has(favorite)
    and not chosen.has(usual[at])
    and every repeater in chosen {
      repeater == favorite or usual.has(repeater) or repeater.kind.rank > favorite.kind.rank
    }
}

// Returns candidates that cover all the homes that any of them reaches, with none to spare. Each is
// only chosen for a home that's beyond the rest of the choice, and beyond all those of a better
// kind. Within those rules, `favorite` takes the place of one of the usual choice.
pub fn choose(candidates: [Candidate], favorite: Id? = none) -> List<Candidate> {
  proved require candidates.all_distinct(candidate => candidate.id)
  claim every repeater in result { candidates.has(repeater) }
  claim every candidate in candidates {
    every home in candidate.reaches { is_covered(home, result) }
  }

  claim every at in 0..result.size {
    any home in result[at].reaches {
      depends_on(home, result, at) and is_beyond_better(home, result[at].kind, candidates)
    }
  }

  // A favorite that can't take anyone's place changes nothing.
  spec without = usual_choice(candidates)
  claim result == without or any candidate in candidates, at in 0..without.size {
    candidate.id == favorite and could_replace(candidate, without, at)
  }

  // One that can is appointed, and the latest that it could replace isn't.
  claim every candidate in candidates, at in 0..without.size {
    if candidate.id == favorite and gives_way(candidate, without, at) {
      has_swapped(result, without, candidate, at)
    }
  }

  usual = usual_choice(candidates)
  stand_in = candidates.first_where(candidate => candidate.id == favorite) else return usual
  replaced = place_for(stand_in, usual) else return usual

  // Choosing again makes just this swap, unless it leaves another repeater that the rules forbid.
  swapped = usual.map(repeater => if repeater.id == replaced { stand_in.id } else { repeater.id })
  listed = Set.of(swapped)
  chosen = choose_from_shortlist(candidates, listed)
  prove every at in 0..usual.size {
    if gives_way(stand_in, usual, at) { has_swapped(chosen, usual, stand_in, at) }
  } by {
    swap_is_kept(candidates, usual, stand_in, at, listed, chosen)
  }

  chosen
}

fn usual_choice(candidates: [Candidate]) -> List<Candidate> {
  choose_from_shortlist(candidates, shortlist(candidates))
}

// The repeater that gives way to `favorite`, if any does. One of a better kind never does,
// since sparing batteries outranks a favorite.
fn place_for(favorite: Candidate, chosen: [Candidate]) -> Id? {
  claim match result {
    some(id) => any at in 0..chosen.size { chosen[at].id == id and gives_way(favorite, chosen, at) }
    none => every at in 0..chosen.size { not could_replace(favorite, chosen, at) }
  }

  var covered_anyway = homes_shared(chosen)
  covered_anyway.extend(favorite.reaches)
  replaceable = chosen.filter(repeater => {
    repeater.id != favorite.id
      and repeater.kind == favorite.kind
      and repeater.reaches.all(home => covered_anyway.has(home))
  })

  replaceable.map(repeater => repeater.id).max()
}

// The homes that more than one repeater reaches.
fn homes_shared(chosen: [Candidate]) -> Set<Id> {
  claim every at in 0..chosen.size {
    every home in chosen[at].reaches { result.has(home) != depends_on(home, chosen, at) }
  }

  var reached = Set<Id>(), shared = Set<Id>()
  for at, repeater in chosen {
    invariant every home: Id {
      reached.has(home) == any done in 0..at { chosen[done].reaches.has(home) }
    }

    invariant every home: Id {
      shared.has(home) == any later in 0..at {
        chosen[later].reaches.has(home)
          and any earlier in 0..later { chosen[earlier].reaches.has(home) }
      }
    }

    shared.extend(repeater.reaches.filter(home => reached.has(home)))
    reached.extend(repeater.reaches)
  }

  shared
}

// The rules of `choose` hold whoever is on the shortlist. It only decides within a kind, and
// after that the lowest id goes last, since that's the most preferred place.
fn choose_from_shortlist(candidates: [Candidate], listed: Set<Id>) -> List<Candidate> {
  claim is_right_choice(result, candidates) and prefers_listed(result, candidates, listed)

  drop_redundant(
    candidates.sorted_by(
      candidate => (candidate.kind.rank, Int(listed.has(candidate.id)), -candidate.id)
    )
  )
}

// Guesses at a small cover, since finding the smallest takes exponential time. The worst kind
// comes first, for the homes that only it reaches, so that a better one is only asked for the rest.
fn shortlist(candidates: [Candidate]) -> Set<Id> {
  by_kind = Kind.all.map(kind => candidates.filter(candidate => candidate.kind == kind))
  var homes_by_kind = by_kind.map(homes_reached), needed = List<Candidate>()
  for peers in by_kind {
    var homes = homes_by_kind.remove(0)
    for reached_by_better in homes_by_kind { homes.remove_all(reached_by_better) }
    if homes.is_empty() { continue }
    homes.remove_all(homes_reached(needed))
    needed.append(greedy_cover(peers, homes))
  }

  Set.of(needed.map(candidate => candidate.id))
}

fn homes_reached(candidates: [Candidate]) -> Set<Id> {
  var homes = Set<Id>()
  for candidate in candidates { homes.extend(candidate.reaches) }
  homes
}

// Takes each candidate that's the only way to one of the homes, and then whichever covers the most
// that are left. The earlier candidate wins a tie.
fn greedy_cover(candidates: [Candidate], take homes: Set<Id>) -> List<Candidate> {
  var ways_to = Map<Id, Int>()
  for candidate in candidates {
    for home in candidate.reaches {
      if homes.has(home) { ways_to.increment(home) }
    }
  }

  var chosen = candidates.filter(candidate => candidate.reaches.any(home => ways_to.get(home) == 1))
  homes.remove_all(homes_reached(chosen))
  while not homes.is_empty() {
    best = candidates.min_by(candidate => -candidate.reaches.count(home => homes.has(home)))
      else panic("some candidate reaches each home")
    for home in best.reaches { homes.swap_remove(home) }
    chosen.push(best)
  }

  chosen
}

// Goes through the candidates in order, and drops each one that those still left can do without.
// So the later a candidate comes, the more it's preferred.
fn drop_redundant(candidates: [Candidate]) -> List<Candidate> {
  require every later in 0..candidates.size {
    every earlier in 0..later { candidates[earlier].kind.rank <= candidates[later].kind.rank }
  }

  claim every repeater in result { candidates.has(repeater) }
  claim every candidate in candidates {
    every home in candidate.reaches { is_covered(home, result) }
  }

  claim every at in 0..result.size {
    any home in result[at].reaches {
      depends_on(home, result, at) and is_beyond_better(home, result[at].kind, candidates)
    }
  }

  claim every at in 0..result.size {
    any home in result[at].reaches {
      depends_on(home, result, at) and is_last_to_reach(home, result[at], candidates)
    }
  }

  last_chance = last_to_reach(candidates)
  var kept = List<Candidate>(), covered = Set<Id>()
  for at, candidate in candidates {
    invariant every home: Id { covered.has(home) == is_covered(home, kept) }
    invariant every home, last in last_chance { last >= at or covered.has(home) }
    invariant every index in 0..kept.size {
      any home in kept[index].reaches {
        last_chance.has(home)
          and last_chance[home] < at
          and depends_on(home, kept, index)
          and is_beyond_better(home, kept[index].kind, candidates)
          and is_last_to_reach(home, kept[index], candidates)
      }
    }

    if candidate.reaches.any(home => last_chance[home] == at and not covered.has(home)) {
      kept.push(candidate)
      covered.extend(candidate.reaches)
    }
  }

  kept
}

// For each home, the position of the last candidate that reaches it.
fn last_to_reach(candidates: [Candidate]) -> Map<Id, Size> {
  claim every home, at in result { at < candidates.size and candidates[at].reaches.has(home) }
  claim every at in 0..candidates.size {
    every home in candidates[at].reaches { result.has(home) and result[home] >= at }
  }

  var last = Map<Id, Size>()
  for at, candidate in candidates {
    for home in candidate.reaches { last[home] = at }
  }

  last
}
