fn backup(id: Id, take reaches: List<Id>) -> Candidate {
  Candidate { id, has_backup: true, reaches }
}

fn battery(id: Id, take reaches: List<Id>) -> Candidate {
  Candidate { id, has_backup: false, reaches }
}

fn chosen_ids(candidates: [Candidate]) -> List<Id> {
  choose(candidates).map(repeater => repeater.id).sorted()
}

test "nobody is chosen when there's nobody to cover" {
  expect chosen_ids([]) == []
  expect chosen_ids([backup(1, []), battery(2, [])]) == []
}

test "a neighbor whose homes the others reach is left out" {
  expect chosen_ids([battery(1, [10, 11]), battery(2, [11, 12]), battery(3, [12, 13])]) == [1, 3]
}

test "only one of two neighbors that reach the same homes is chosen" {
  expect chosen_ids([backup(1, [10, 11]), backup(2, [11, 10])]).size == 1
}

test "two homes with backup power are preferred to one on a battery" {
  expect chosen_ids([backup(1, [10]), battery(2, [10, 11]), backup(3, [11])]) == [1, 3]
}

test "a battery that has to repeat anyway makes a home with backup power redundant" {
  expect chosen_ids([backup(1, [10]), battery(2, [10, 11])]) == [2]
}
