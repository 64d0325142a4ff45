// Chooses which of a radio's neighbors repeat for it.

// A radio's number, which is also its home's.
pub type Id = Size

// A neighbor that could repeat, and the homes two hops away that it would reach.
pub data Candidate { id: Id, has_backup: Bool, reaches: List<Id> }

pub spec fn is_covered(home: Id, chosen: [Candidate]) -> Bool {
  any repeater in chosen { repeater.reaches.has(home) }
}

// Says that `home` would no longer be covered if the repeater at `at` were removed.
pub spec fn depends_on(home: Id, chosen: [Candidate], at: Int) -> Bool {
  every other in 0..chosen.size { chosen[other].reaches.has(home) == (other == at) }
}

pub spec fn is_beyond_backup(home: Id, candidates: [Candidate]) -> Bool {
  every candidate in candidates { not (candidate.has_backup and candidate.reaches.has(home)) }
}

// Returns candidates that cover all the homes that any of them reaches, with none to spare. One
// that's on a battery is only chosen for a home that's beyond the rest of the choice, and beyond
// all those with backup power.
pub fn choose(candidates: [Candidate]) -> List<Candidate> {
  claim every repeater in result { candidates.has(repeater) }
  claim every candidate in candidates {
    every home in candidate.reaches { is_covered(home, result) }
  }

  claim every at in 0..result.size {
    any home in result[at].reaches { depends_on(home, result, at) }
  }

  claim every at in 0..result.size {
    result[at].has_backup or any home in result[at].reaches {
      depends_on(home, result, at) and is_beyond_backup(home, candidates)
    }
  }

  // The shortlist only keeps the answer short. The rules above hold whatever is on it.
  // Among equals the lowest id goes last, since that's the most preferred place.
  favored = shortlist(candidates)
  drop_redundant(
    candidates.sorted_by(
      candidate => (Int(candidate.has_backup), Int(favored.has(candidate.id)), -candidate.id)
    )
  )
}

// Guesses at a small cover, since finding the smallest takes exponential time. The batteries come
// first, for the homes that only they reach, so that backup power is only asked for what's left.
fn shortlist(candidates: [Candidate]) -> Set<Id> {
  backups = candidates.filter(candidate => candidate.has_backup)
  batteries = candidates.filter(candidate => not candidate.has_backup)
  within_backup = homes_reached(backups)
  needed_batteries = greedy_cover(batteries, homes_reached(batteries).difference(within_backup))
  needed_backups = greedy_cover(backups, within_backup.difference(homes_reached(needed_batteries)))
  Set.of((needed_batteries + needed_backups).map(candidate => candidate.id))
}

fn homes_reached(candidates: [Candidate]) -> Set<Id> {
  var homes = Set<Id>()
  for candidate in candidates { homes.extend(candidate.reaches) }
  homes
}

// Takes each candidate that's the only way to one of the homes, and then whichever covers the most
// that are left. The earlier candidate wins a tie.
fn greedy_cover(candidates: [Candidate], take homes: Set<Id>) -> List<Candidate> {
  var ways_to = Map<Id, Int>()
  for candidate in candidates {
    for home in candidate.reaches {
      if homes.has(home) { ways_to.increment(home) }
    }
  }

  var chosen = candidates.filter(candidate => candidate.reaches.any(home => ways_to.get(home) == 1))
  homes.remove_all(homes_reached(chosen))
  while not homes.is_empty() {
    best = candidates.min_by(candidate => -candidate.reaches.count(home => homes.has(home)))
      else panic("some candidate reaches each home")
    for home in best.reaches { homes.swap_remove(home) }
    chosen.push(best)
  }

  chosen
}

// Goes through the candidates in order, and drops each one that those still left can do without.
// So the later a candidate comes, the more it's preferred.
fn drop_redundant(candidates: [Candidate]) -> List<Candidate> {
  require every later in 0..candidates.size {
    every earlier in 0..later {
      candidates[later].has_backup or not candidates[earlier].has_backup
    }
  }

  claim every repeater in result { candidates.has(repeater) }
  claim every candidate in candidates {
    every home in candidate.reaches { is_covered(home, result) }
  }

  claim every at in 0..result.size {
    any home in result[at].reaches { depends_on(home, result, at) }
  }

  claim every at in 0..result.size {
    result[at].has_backup or any home in result[at].reaches {
      depends_on(home, result, at) and is_beyond_backup(home, candidates)
    }
  }

  last_chance = last_to_reach(candidates)
  var kept = List<Candidate>(), covered = Set<Id>()
  for at, candidate in candidates {
    invariant every home: Id { covered.has(home) == is_covered(home, kept) }
    invariant every home, last in last_chance { last >= at or covered.has(home) }
    invariant every index in 0..kept.size {
      any home in kept[index].reaches {
        last_chance.has(home)
          and last_chance[home] < at
          and depends_on(home, kept, index)
          and (kept[index].has_backup or is_beyond_backup(home, candidates))
      }
    }

    if candidate.reaches.any(home => last_chance[home] == at and not covered.has(home)) {
      kept.push(candidate)
      covered.extend(candidate.reaches)
    }
  }

  kept
}

// For each home, the position of the last candidate that reaches it.
fn last_to_reach(candidates: [Candidate]) -> Map<Id, Size> {
  claim every home, at in result { at < candidates.size and candidates[at].reaches.has(home) }
  claim every at in 0..candidates.size {
    every home in candidates[at].reaches { result.has(home) and result[home] >= at }
  }

  var last = Map<Id, Size>()
  for at, candidate in candidates {
    for home in candidate.reaches { last[home] = at }
  }

  last
}
