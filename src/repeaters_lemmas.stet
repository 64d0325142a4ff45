// Why choosing again, with a favorite swapped onto the shortlist, keeps the swap.
part of repeaters

// The rules that `choose` keeps with or without a favorite.
pub spec fn is_right_choice(chosen: [Candidate], candidates: [Candidate]) -> Bool {
  (every repeater in chosen { candidates.has(repeater) })
    and (every candidate in candidates {
      every home in candidate.reaches { is_covered(home, chosen) }
    })
    and every at in 0..chosen.size {
      any home in chosen[at].reaches {
        depends_on(home, chosen, at) and is_beyond_better(home, chosen[at].kind, candidates)
      }
    }
}

// Says that no candidate after `repeater` reaches `home`.
spec fn is_last_to_reach(home: Id, repeater: Candidate, candidates: [Candidate]) -> Bool {
  any at in 0..candidates.size {
    candidates[at] == repeater
      and every later in at + 1..candidates.size { not candidates[later].reaches.has(home) }
  }
}

// Says that no listed candidate with at least this rank reaches `home`.
spec fn is_beyond_listed(home: Id, rank: Int, candidates: [Candidate], listed: Set<Id>) -> Bool {
  every candidate in candidates {
    not (listed.has(candidate.id) and candidate.kind.rank >= rank and candidate.reaches.has(home))
  }
}

// Says that a repeater that isn't listed was chosen for a home that no listed candidate reaches,
// unless it's of a worse kind.
spec fn prefers_listed(chosen: [Candidate], candidates: [Candidate], listed: Set<Id>) -> Bool {
  every at in 0..chosen.size {
    listed.has(chosen[at].id) or any home in chosen[at].reaches {
      depends_on(home, chosen, at)
        and is_beyond_listed(home, chosen[at].kind.rank, candidates, listed)
    }
  }
}

spec fn are_listed_below(rank: Int, chosen: [Candidate], listed: Set<Id>) -> Bool {
  every repeater in chosen { repeater.kind.rank >= rank or listed.has(repeater.id) }
}

// Says that `listed` is the usual choice, with `favorite` in place of the repeater at `at`.
spec fn is_swap(listed: Set<Id>, usual: [Candidate], favorite: Candidate, at: Int) -> Bool {
  could_replace(favorite, usual, at) and every id: Id {
    listed.has(id)
      == (id == favorite.id or (id != usual[at].id and any repeater in usual { repeater.id == id }))
  }
}

// Up to the favorite's kind, nobody is chosen who isn't listed. For if that holds of one kind,
// its usual repeaters are all still needed, and so they leave no home for the next kind up.
proof fn swap_is_kept(
  candidates: [Candidate],
  usual: [Candidate],
  favorite: Candidate,
  at: Int,
  listed: Set<Id>,
  chosen: [Candidate],
) {
  require candidates.all_distinct(candidate => candidate.id) and candidates.has(favorite)
  require is_right_choice(usual, candidates) and is_swap(listed, usual, favorite, at)
  require is_right_choice(chosen, candidates) and prefers_listed(chosen, candidates, listed)
  claim has_swapped(chosen, usual, favorite, at)

  prove every other in 0..usual.size { other == at or usual[other].id != usual[at].id }
  prove every repeater in chosen {
    if listed.has(repeater.id) { repeater == favorite or usual.has(repeater) }
  }

  prove every home: Id {
    if is_covered(home, chosen) {
      favorite.reaches.has(home)
        or any repeater in usual { listed.has(repeater.id) and repeater.reaches.has(home) }
    }
  }

  prove every rank in 0..=favorite.kind.rank {
    if are_listed_below(rank, chosen, listed) { are_listed_below(rank + 1, chosen, listed) }
  } by {
    prove every repeater in usual { repeater.kind.rank >= rank or chosen.has(repeater) }
  }

  // The induction starts below the worst kind.
  prove are_listed_below(0, chosen, listed)

  // It ends with the favorite's.
  prove are_listed_below(favorite.kind.rank + 1, chosen, listed)
}
