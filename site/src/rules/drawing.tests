test "the bounds hold the whole width of each stroke" {
  line = Stroke {
    ink: :black,
    nib: :brush,
    outline: [Spot { x: 100, y: 200 }, Spot { x: 700, y: 1000 }],
  }

  expect bounds_of([line]) == Circle { center: point(400.0, 600.0), radius: 540.0 }
  expect bounds_of([]) is none
}

test "a single dot has a size" {
  dot = Stroke { ink: :red, nib: :pen, outline: [Spot { x: 5, y: 5 }] }
  expect bounds_of([dot])?.radius == 15.0
}

test "a very long scribble is thinned to fit, and keeps its ends" {
  scribble = List.filled_by(5001, i => point(F64(i % 50) * 20.0, F64(i) / 5.0))
  outline = outline_of(scribble) else panic("it wasn't thinned enough")
  expect outline.first() == Spot { x: 0, y: 0 } and outline.last() == Spot { x: 0, y: 1000 }
}
