// A show of ten frames, whose flights each have a launch and a duration, and stay below the card.
fn show_of(flights: [(Int, Size)]) -> Show {
  var show = Show(Crowd.along([]), 10)
  for (launch, duration) in flights {
    route = List.filled(duration, Spot { x: 0, y: 4000 })
    show.add([Flight { launch, track: Track.along(route, 100, show.crowd) }])
  }

  show
}

fn ages(show: Show, frame: Int) -> List<Int> { show.frame(frame).map(seen => seen.age) }

test "a copy that's launched late in the loop is still flying when the loop begins" {
  show = show_of([(8, 4)])
  expect [7, 8, 9, 0, 1, 2].map(frame => ages(show, frame)) == [[], [0], [1], [2], [3], []]
}

test "a flight that outlasts the loop has several copies in the air" {
  show = show_of([(0, 25)])
  expect ages(show, 4) == [4, 14, 24] and ages(show, 5) == [5, 15]
}

test "each copy of each flight is listed once" {
  expect show_of([(0, 3), (5, 2), (1, 3)]).frame(2)
    == [Sighting { flight: 0, age: 2 }, Sighting { flight: 2, age: 1 }]
}
