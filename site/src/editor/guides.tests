import test_tabs { BrowserTab, css }
import ../helpers { drag, in_color_of, open_card, open_over }
import ../rules/older { arch_link, card_in }
import ../rules/shapes { through }

with test_tabs

// The left, top, right and bottom of the band of a stream that has just one throw.
fn band(tab: BrowserTab, stream: Int) -> (Int, Int, Int, Int) {
  outline = tab.attribute(css(".band{in_color_of(stream)}"), "d") else ""
  numbers = outline
    .replace("h.01", "")
    .replace("L", " ")
    .replace("M", "")
    .replace("Z", "")
    .split(' ')
    .list()
    .map(word => word.to_int() else panic("it isn't a number"))
  xs = numbers.chunks(2).map(pair => pair[0]).sorted()
  ys = numbers.chunks(2).map(pair => pair[1]).sorted()
  (xs[0], ys[0], xs[xs.size - 1], ys[ys.size - 1])
}

test "each stretch has a band, which follows its throw, its distance and the crowd at once" {
  tab = open_card(card_in(arch_link))
  expect tab.count(css(".band")) == 0
  tab.click("Near my throws")
  expect band(tab, 0) == (0, 2300, 600, 2500) and band(tab, 1) == (4200, 2300, 4800, 2500)
  tab.type("Distance", "100")
  expect band(tab, 0) == (200, 2300, 400, 2500)

  tab.resize(1400, 1000)
  tab.click("Arrange")
  tab.point_at(css(".arranger"), 60.0, 480.0)
  tab.pointer_down()
  tab.point_at(css(".arranger"), 200.0, 480.0)
  expect band(tab, 0) == (900, 2300, 1100, 2500)
  tab.pointer_up()
  tab.press("right")
  expect band(tab, 0) == (950, 2300, 1150, 2500)

  tab.click("Crowd line")
  drag(tab, "The card", [(1100, 2500), (4400, 2500)])
  expect band(tab, 0) == (1100, 2400, 1200, 2600)

  // The column at the crowd's right end has begun to fall away.
  expect band(tab, 1) == (4300, 2400, 4400, 2620)
}

test "a band lies inside the edge that its throw comes from, or the bottom if there's no crowd" {
  tab = open_over(
    [],
    [
      through([(1000, 0), (1000, 1500)]),
      through([(0, 100), (2000, 100)]),
      through([(4800, 1000), (3000, 1000)]),
      through([(2000, 3000), (2000, 1000)]),
    ],
  )

  tab.click("Near my throws")
  expect List.filled_by(4, stream => band(tab, stream))
    == [(700, 0, 1300, 200), (0, 0, 200, 400), (4600, 700, 4800, 1300), (1700, 2800, 2300, 3000)]
}

test "bands show only with the chosen thing's guides, and never on the playing card" {
  tab = open_card()
  tab.click("Near my throws")
  for (button, bands) in [
    ("Confetti", 0), ("Caps", 3), ("Guides", 0), ("Arrange", 3), ("Play card", 0),
    ("Back to editing", 3), ("All along", 0),
  ] {
    tab.click(button)
    expect tab.count(css(".band")) == bands
  }
}
