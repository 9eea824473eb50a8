import test_tabs { css }
import ../helpers { drag, has_toast, open_card, saved_card }
import ../rules/card { Card, Fountain }
import ../rules/space { Spot }

with test_tabs

test "a stroke has the chosen ink and nib, and stops at the pad's edge" {
  tab = open_card()
  tab.click("Clear drawing")
  expect tab.is_visible("Begin by drawing one thing on the pad.")
  tab.click("Red")
  tab.click("Brush")
  drag(tab, "Drawing pad", [(500, 500), (1400, 1200)])
  [stroke] = saved_card(tab).fountains[0].drawing else panic("there should be one stroke")
  expect stroke.ink == :red and stroke.nib == :brush
  expect stroke.outline.last() == Spot { x: 1000, y: 1000 }
  expect tab.attribute(css(".pad:not(.flutter) path"), "stroke") == "#e5484d"
}

test "a full drawing takes no more strokes" {
  dot = Stroke { ink: :black, nib: :pen, outline: [Spot { x: 500, y: 500 }] }
  tab = open_card(Card { fountains: [Fountain { name: "Dots", drawing: List.filled(59, dot) }] })
  for _ in 0..2 { drag(tab, "Drawing pad", [(200, 200)]) }

  expect has_toast(tab, "room for 60 strokes") and saved_card(tab).fountains[0].drawing.size == 60
}

test "a scribble replaces the flutter, and a click doesn't" {
  tab = open_card()
  drag(tab, "Flutter pad", [(500, 500)])
  expect has_toast(tab, "hold and wiggle")
  expect tab.is_visible("Every copy repeats this 1.4 s scribble on its way down.")
  drag(tab, "Flutter pad", [(200, 200), (800, 300), (200, 400), (800, 500), (200, 600), (800, 700)])
  expect tab.is_visible("Every copy repeats this 0.5 s scribble on its way down.")
  tab.click("Clear flutter")
  expect saved_card(tab).fountains[0].flutter is none and tab.is_disabled("Clear flutter")
}

test "the flutter's note says when the chosen motion does it" {
  tab = open_card()
  for (motion, when) in [
    ("Fly", "as it goes"), ("Twirl", "on its way down"), ("Float", "as it goes"),
  ] {
    tab.click(motion)
    expect tab.is_visible("Every copy repeats this 1.4 s scribble {when}.")
  }
}
