import ./launch { show_of }
import ./naming { name_of }
import ./shapes { level }
import ./streams { streams_of }

test "the sample's caps are two streams, and its sky is never empty" {
  card = sample_card()
  show = show_of(card)
  expect streams_of(card.fountains[0].paths(), show.crowd).map(stream => stream.members)
    == [[0, 1], [2]]
  for frame in 0..show.length { expect show.frame(frame).size > 50 }
}

test "each stock fountain has the streams that it was drawn for" {
  crowd = Crowd.along(sample_card().crowd_line)
  (stock, expected) = each(
    (Stock.caps, "Rightward from the crowd: 0 1, Leftward from the crowd: 2"),
    (Stock.confetti, "Rightward from above: 0 1"),
    (Stock.birds, "Rightward from the left: 0 1"),
    (Stock.balloons, "Rightward from the crowd: 0 1"),
    (Stock.stars, "Leftward from the crowd: 0, Rightward from the crowd: 1"),
  )

  paths = stock.fountain(crowd).paths()
  listed = streams_of(paths, crowd).map(stream => {
    members = stream.members.map(member => "{member}").join(" ")
    "{name_of(stream, paths)}: {members}"
  })

  expect listed.join(", ") == expected
}

test "the ready-made birds are one stream over a tall crowd too" {
  crowd = Crowd.along(level(1800))
  paths = Stock.birds.fountain(crowd).paths()
  expect streams_of(paths, crowd).map(it => name_of(it, paths)) == ["Rightward from the left"]
}

test "every stock fountain flies over any crowd, or none" {
  stock = each(Stock.caps, Stock.confetti, Stock.birds, Stock.balloons, Stock.stars)
  y = each(-600, 0, 1200, 3600)
  crowd_line = level(y, from: 1500, to: 3000)
  fountain = stock.fountain(Crowd.along(crowd_line))
  expect not show_of(Card { seconds: 2, crowd_line, fountains: [fountain] }).flights.is_empty()
}
