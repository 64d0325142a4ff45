fn backup(id: Id, take reaches: List<Id>) -> Candidate {
  Candidate { id, source: :backup, reaches }
}

fn battery(id: Id, take reaches: List<Id>) -> Candidate {
  Candidate { id, source: :battery, reaches }
}

fn low(id: Id, take reaches: List<Id>) -> Candidate {
  Candidate { id, source: :low_battery, reaches }
}

fn chosen_ids(candidates: [Candidate]) -> List<Id> {
  choose(candidates).map(repeater => repeater.id).sorted()
}

test "nobody is chosen when there's nobody to cover" {
  expect chosen_ids([]) == []
  expect chosen_ids([backup(1, []), battery(2, [])]) == []
}

test "a neighbor whose homes the others reach is left out" {
  expect chosen_ids([battery(1, [10, 11]), battery(2, [11, 12]), battery(3, [12, 13])]) == [1, 3]
}

test "only one of two neighbors that reach the same homes is chosen" {
  expect chosen_ids([backup(1, [10, 11]), backup(2, [11, 10])]).size == 1
}

test "two homes with backup power are preferred to one on a battery" {
  expect chosen_ids([backup(1, [10]), battery(2, [10, 11]), backup(3, [11])]) == [1, 3]
}

test "a battery that has to repeat anyway makes a home with backup power redundant" {
  expect chosen_ids([backup(1, [10]), battery(2, [10, 11])]) == [2]
}

test "a battery isn't kept for a home that another battery has to cover anyway" {
  expect chosen_ids([battery(1, [10, 11]), battery(2, [10, 12]), backup(3, [11])]) == [2, 3]
}

test "two batteries are preferred to one that's low" {
  expect chosen_ids([low(1, [10, 11]), battery(2, [10]), battery(3, [11])]) == [2, 3]
}

test "a low battery that has to repeat anyway makes better neighbors redundant" {
  expect chosen_ids([backup(1, [10]), battery(2, [11]), low(3, [10, 11, 12])]) == [3]
}

test "batteries are only asked for the homes that low ones and backup power leave" {
  candidates = [
    battery(1, [10, 11, 12, 15]),
    battery(2, [10, 11, 13]),
    battery(3, [12, 13]),
    low(4, [10, 11, 14]),
    backup(5, [15]),
  ]
  expect chosen_ids(candidates) == [3, 4, 5]
}

test "one neighbor that reaches everyone is preferred to several, wherever it's listed" {
  var candidates: List<Candidate> = [battery(1, [10]), battery(2, [11]), battery(3, [12])]
  candidates.insert(each(0..=3), battery(4, [10, 11, 12]))
  expect chosen_ids(candidates) == [4]
}

test "the only way to a home is taken before the neighbor that reaches the most" {
  candidates = [
    battery(1, [10, 11, 12, 13]),
    battery(2, [14]),
    battery(3, [12, 13, 14]),
    battery(4, [10, 11, 15]),
  ]
  expect chosen_ids(candidates) == [3, 4]
}

test "backup power is only asked for the homes that the batteries leave" {
  candidates = [
    backup(1, [10, 11, 12]),
    backup(2, [10, 11, 13]),
    backup(3, [12, 13]),
    battery(4, [10, 11, 14]),
  ]
  expect chosen_ids(candidates) == [3, 4]
}

test "the earlier neighbor wins a tie" {
  expect chosen_ids([backup(1, [10]), backup(2, [10]), backup(3, [10])]) == [1]
}

// 1 is shortlisted first and then turns out to be redundant, which leaves home 16 to 6 or 7.
test "the earlier neighbor wins a tie that the shortlist didn't settle" {
  candidates = [
    battery(1, [10, 11, 12, 13, 16]),
    battery(2, [10, 11, 14]),
    battery(3, [12, 13, 15]),
    battery(4, [14]),
    battery(5, [15]),
    backup(6, [16]),
    backup(7, [16]),
  ]
  expect chosen_ids(candidates) == [2, 3, 6]
}

// With so few homes, the generated neighbors overlap.
type FewHomes = Int where 0 <= it < 8

fn union_of(candidates: [Candidate]) -> Set<Id> {
  Set.of(candidates.flat_map(candidate => copy candidate.reaches))
}

test "the choice covers everyone, and no longer does if anyone is removed" (
  neighbors: List<(Source, List<FewHomes>)>,
) {
  var candidates = List<Candidate>()
  for id, (source, homes) in neighbors {
    candidates.push(Candidate { id, source, reaches: homes.map(home => Id(home)) })
  }

  chosen = choose(candidates)
  expect union_of(chosen) == union_of(candidates)
  for removed in chosen {
    expect union_of(chosen.filter(other => other.id != removed.id)) != union_of(chosen)
  }
}
