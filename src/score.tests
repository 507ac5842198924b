import ./bridge { Bridge }

fn collapse_with(seating: [Bettor; 4], profits: List<Points>) -> Collapse {
  Collapse { bridge: Bridge { pleats: [1; 12] }, held: 3, seating, profits, diary: [] }
}

test "a profit follows its bettor from seat to seat" {
  var score = Score(3)
  score.add(collapse_with([:ada, none, :bram, :cleo], [-5, -3.6, 8.4, 0.2]))
  score.add(collapse_with([:cleo, :bram, :ada, none], [1, -10, 2, 7]))
  expect score.played == 2
  expect score.standings() == [
    Standing { place: 1, bettor: none, total: 3.4 },
    Standing { place: 2, bettor: :cleo, total: 1.2 },
    Standing { place: 3, bettor: :bram, total: -1.6 },
    Standing { place: 4, bettor: :ada, total: -3 },
  ]
}

// The score after the first of two bridges. The profits are Cleo's, Bram's, Ada's and yours.
pub fn score_of(profits: List<Points>) -> Score {
  var score = Score(2)
  score.add(collapse_with([:cleo, :bram, :ada, none], profits))
  score
}

fn places(profits: List<Points>) -> Text {
  score_of(profits).standings().map(row => "{row.place} {row.bettor?.title else "You"}").join(", ")
}

test "equal totals share a place, in the order You, Ada, Bram, Cleo" {
  expect places([0, 0, 0, 0]) == "1 You, 1 Ada, 1 Bram, 1 Cleo"
  expect places([1, 2, 1, -4]) == "1 Bram, 2 Ada, 2 Cleo, 4 You"
  expect places([1, 1, -1, -1]) == "1 Bram, 1 Cleo, 3 You, 3 Ada"
  expect places([0.3, -0.1, -0.1, -0.1]) == "1 Cleo, 2 You, 2 Ada, 2 Bram"
}
