fn steady(legs: Size, each_leg: Seconds) -> Run { Run { splits: List.filled(legs, each_leg) } }

test "finishers come first, by time, and a tie shares its place" {
  scores = score([steady(7, 100), steady(8, 500), steady(8, 400), steady(0, 0), steady(8, 400)])
  expect scores.map(it => it.place) == [4, 3, 1, 5, 1]
  expect scores.map(it => it.points) == [350, 900, 1000, 0, 1000]
  expect scores[1].behind_winner == List.filled(8, 100)
  expect scores[0].behind_winner == List.filled(7, -300)
}

test "a Friday may have no entries, or no finishers" {
  expect score([]).is_empty()
  scores = score([steady(2, 300), steady(3, 900)])
  expect scores.map(it => (it.place, it.points)) == [(2, 100), (1, 150)]
}

type Legs = Int where 6 <= it <= 8
type Pace = Seconds where 100 <= it <= 101

test "a place is one more than the number of runs ahead" (field: List<(Legs, Pace)>) {
  scores = score(field.map(((legs, pace)) => steady(legs, pace)))
  for i, (legs, pace) in field {
    ahead = field.count(
      ((other_legs, other_pace)) => other_legs > legs or (other_legs == legs and other_pace < pace)
    )
    expect scores[i].place == 1 + ahead
    expect scores.all(other => other.place >= scores[i].place or other.points >= scores[i].points)
  }
}
