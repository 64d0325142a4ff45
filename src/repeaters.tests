import random

fn backup(id: Id, take reaches: List<Id>) -> Candidate { Candidate { id, kind: :backup, reaches } }

fn battery(id: Id, take reaches: List<Id>) -> Candidate {
  Candidate { id, kind: :battery, reaches }
}

fn low(id: Id, take reaches: List<Id>) -> Candidate {
  Candidate { id, kind: :low_battery, reaches }
}

fn chosen_ids(candidates: [Candidate], favorite: Id? = none) -> List<Id> {
  choose(candidates, favorite).map(repeater => repeater.id).sorted()
}

test "nobody is chosen when there's nobody to cover" {
  expect chosen_ids([]) == []
  expect chosen_ids([backup(1, []), battery(2, [])]) == []
}

test "a neighbor whose homes the others reach is left out" {
  expect chosen_ids([battery(1, [10, 11]), battery(2, [11, 12]), battery(3, [12, 13])]) == [1, 3]
}

test "only one of two neighbors that reach the same homes is chosen" {
  expect chosen_ids([backup(1, [10, 11]), backup(2, [11, 10])]).size == 1
}

test "two homes with backup power are preferred to one on a battery" {
  expect chosen_ids([backup(1, [10]), battery(2, [10, 11]), backup(3, [11])]) == [1, 3]
}

test "a battery that has to repeat anyway makes a home with backup power redundant" {
  expect chosen_ids([backup(1, [10]), battery(2, [10, 11])]) == [2]
}

test "a battery isn't kept for a home that another battery has to cover anyway" {
  expect chosen_ids([battery(1, [10, 11]), battery(2, [10, 12]), backup(3, [11])]) == [2, 3]
}

test "two batteries are preferred to one that's low" {
  expect chosen_ids([low(1, [10, 11]), battery(2, [10]), battery(3, [11])]) == [2, 3]
}

test "a low battery that has to repeat anyway makes better neighbors redundant" {
  expect chosen_ids([backup(1, [10]), battery(2, [11]), low(3, [10, 11, 12])]) == [3]
}

test "batteries are only asked for the homes that low ones and backup power leave" {
  candidates = [
    battery(1, [10, 11, 12, 15]),
    battery(2, [10, 11, 13]),
    battery(3, [12, 13]),
    low(4, [10, 11, 14]),
    backup(5, [15]),
  ]
  expect chosen_ids(candidates) == [3, 4, 5]
}

test "one neighbor that reaches everyone is preferred to several, wherever it's listed" {
  var candidates: List<Candidate> = [battery(1, [10]), battery(2, [11]), battery(3, [12])]
  candidates.insert(each(0..=3), battery(4, [10, 11, 12]))
  expect chosen_ids(candidates) == [4]
}

test "the only way to a home is taken before the neighbor that reaches the most" {
  candidates = [
    battery(1, [10, 11, 12, 13]),
    battery(2, [14]),
    battery(3, [12, 13, 14]),
    battery(4, [10, 11, 15]),
  ]
  expect chosen_ids(candidates) == [3, 4]
}

test "backup power is only asked for the homes that the batteries leave" {
  candidates = [
    backup(1, [10, 11, 12]),
    backup(2, [10, 11, 13]),
    backup(3, [12, 13]),
    battery(4, [10, 11, 14]),
  ]
  expect chosen_ids(candidates) == [3, 4]
}

test "the earlier neighbor wins a tie" {
  expect chosen_ids([backup(1, [10]), backup(2, [10]), backup(3, [10])]) == [1]
}

// 1 is shortlisted first and then turns out to be redundant, which leaves home 16 to 6 or 7.
test "the earlier neighbor wins a tie that the shortlist didn't settle" {
  candidates = [
    battery(1, [10, 11, 12, 13, 16]),
    battery(2, [10, 11, 14]),
    battery(3, [12, 13, 15]),
    battery(4, [14]),
    battery(5, [15]),
    backup(6, [16]),
    backup(7, [16]),
  ]
  expect chosen_ids(candidates) == [2, 3, 6]
}

// With so few homes, the generated neighbors overlap.
type FewHomes = Int where 0 <= it < 8

fn union_of(candidates: [Candidate]) -> Set<Id> {
  Set.of(candidates.flat_map(candidate => copy candidate.reaches))
}

test "the choice covers everyone, and no longer does if anyone is removed" (
  neighbors: List<(Kind, List<FewHomes>)>,
) {
  var candidates = List<Candidate>()
  for id, (kind, homes) in neighbors {
    candidates.push(Candidate { id, kind, reaches: homes.map(home => Id(home)) })
  }

  chosen = choose(candidates)
  expect union_of(chosen) == union_of(candidates)
  for removed in chosen {
    expect union_of(chosen.filter(other => other.id != removed.id)) != union_of(chosen)
  }
}

test "a favorite takes the place of a repeater that does the same job" {
  kind = each(Kind.all)
  candidates = [1, 2, 3].map(id => Candidate { id, kind, reaches: [10] })
  favorite: Id = each(1, 2, 3)
  expect chosen_ids(candidates, favorite) == [favorite]
}

test "a favorite only has to reach the homes that the other repeaters don't" {
  expect chosen_ids([battery(1, [10, 11]), battery(2, [11, 12]), battery(3, [10])], 3) == [2, 3]
}

test "a favorite that can't take anyone's place changes nothing" {
  candidates = [battery(1, [10, 11]), battery(2, [10]), battery(3, [11]), battery(4, [])]
  expect chosen_ids(candidates, each(2, 3, 4, 5)) == [1]
  expect chosen_ids([], 1) == []
}

test "of several repeaters that a favorite could replace, the latest gives way" {
  candidates = [battery(1, [10, 11]), battery(2, [11, 12]), battery(3, [10, 12])]
  expect chosen_ids(candidates) == [1, 2] and chosen_ids(candidates, 3) == [1, 3]
}

test "a favorite never replaces a repeater of a better kind" {
  expect chosen_ids([backup(1, [10]), battery(2, [10])], 2) == [1]
  expect chosen_ids([backup(1, [10]), low(2, [10])], 2) == [1]
  expect chosen_ids([battery(1, [10]), low(2, [10])], 2) == [1]
}

test "an earlier repeater gives way if the latest is of a better kind than the favorite" {
  candidates = [battery(1, [10, 11]), backup(2, [11, 12]), battery(3, [10, 12])]
  expect chosen_ids(candidates) == [1, 2] and chosen_ids(candidates, 3) == [2, 3]
}

test "a repeater that the favorite leaves with nothing to do goes too" {
  candidates = [
    battery(1, [10, 11, 12, 13]),
    battery(2, [10, 11, 14]),
    battery(3, [12, 15]),
    battery(4, [12, 13, 15]),
    battery(5, [14]),
  ]
  expect chosen_ids(candidates) == [1, 2, 3] and chosen_ids(candidates, 4) == [2, 4]
}

test "a repeater is spared if a better kind reaches the homes that the favorite leaves it" {
  (kind, better) = each((Kind.battery, Kind.backup), (Kind.low_battery, Kind.battery))
  candidates = [
    Candidate { id: 1, kind, reaches: [10, 11, 12, 13, 16] },
    Candidate { id: 2, kind, reaches: [10, 11, 14] },
    Candidate { id: 3, kind, reaches: [12, 15] },
    Candidate { id: 4, kind, reaches: [12, 13, 15] },
    Candidate { id: 5, kind, reaches: [14] },
    Candidate { id: 6, kind: better, reaches: [16] },
  ]
  expect chosen_ids(candidates) == [1, 2, 3] and chosen_ids(candidates, 4) == [2, 4, 6]
}

// Most of them are of one kind, so that they can stand in for each other.
fn draw_candidates(edit rng: random.Rng) -> List<Candidate> {
  common = Kind.all[rng.below(Kind.all.size)]
  List.filled_by(10, id => Candidate {
    id,
    kind: if rng.below(4) == 0 { Kind.all[rng.below(Kind.all.size)] } else { common },
    reaches: Set.of(List.filled_by(rng.below(7), _ => Id(10 + rng.below(10)))).keys(),
  })
}

test "a favorite replaces one repeater and no more, wherever the rules allow it" (seed: u32) {
  var rng = random.new(seed)
  candidates = draw_candidates(edit rng)
  usual = chosen_ids(candidates)
  for favorite in candidates {
    chosen = chosen_ids(candidates, favorite.id)
    expect keeps_rules(chosen, candidates)

    // A swap for a repeater of another kind always breaks a rule.
    var replaced: Id? = none
    for repeater in usual {
      swapped = with_swap(usual, repeater, favorite.id)
      if candidates[repeater].kind != favorite.kind {
        expect not keeps_rules(swapped, candidates)
      } else if covers_all(swapped, candidates) {
        replaced = repeater
      }
    }

    latest = replaced else {
      expect chosen == usual
      continue
    }

    wanted = with_swap(usual, latest, favorite.id)
    expect chosen == wanted or not keeps_rules(wanted, candidates)
    expect chosen.has(favorite.id)
    expect chosen.all(id => wanted.has(id) or candidates[id].kind.rank > favorite.kind.rank)
  }
}

fn with_swap(chosen: [Id], replaced: Id, favorite: Id) -> List<Id> {
  (chosen.filter(id => id != replaced) + [favorite]).sorted()
}

fn covers_all(chosen: [Id], candidates: [Candidate]) -> Bool {
  union_of(candidates.filter(candidate => chosen.has(candidate.id))) == union_of(candidates)
}

// Rules 1, 3 and 4, where each candidate's id is its position.
fn keeps_rules(chosen: [Id], candidates: [Candidate]) -> Bool {
  covers_all(chosen, candidates) and chosen.all(id => {
    better = candidates.filter(other => other.kind.rank > candidates[id].kind.rank)
    not covers_all(chosen.filter(other => other != id) + better.map(other => other.id), candidates)
  })
}
