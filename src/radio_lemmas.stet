// Why a right choice among the candidates is right for the neighbors that they stand for.
part of radio

// Says that `candidate` is a true account of a willing two-way neighbor.
spec fn Radio.is_described_by(self, candidate: Candidate) -> Bool {
  @could_appoint(candidate.id)
    and candidate.kind.rank == @preference_for(candidate.id)
    and every home: Id { candidate.reaches.has(home) == @covers(candidate.id, home) }
}

proof fn choice_carries_over(
  radio: Radio,
  candidates: [Candidate],
  chosen: [Candidate],
  appointed: [Id],
) {
  require every candidate in candidates { radio.is_described_by(candidate) }
  require every other: Id {
    if radio.could_appoint(other) {
      any candidate in candidates { candidate.id == other }
    }
  }

  require repeaters.is_right_choice(chosen, candidates)
  require appointed == chosen.map(repeater => repeater.id)
  claim radio.covers_all(appointed)
  claim every repeater in appointed { radio.could_appoint(repeater) }
  claim radio.needs_each(appointed)

  prove every at in 0..chosen.size {
    radio.is_described_by(chosen[at]) and appointed[at] == chosen[at].id
  }

  prove every neighbor: Id, home: Id {
    if radio.covers(neighbor, home) { repeaters.is_covered(home, chosen) }
  }

  prove every at in 0..chosen.size, home: Id {
    if repeaters.is_beyond_better(home, chosen[at].kind, candidates) {
      radio.is_beyond_better(home, appointed[at])
    }
  }

  prove every at in 0..chosen.size, home: Id {
    if repeaters.depends_on(home, chosen, at) { radio.depends_on(home, appointed, at) }
  }
}
