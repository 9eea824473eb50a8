import json
import test_tabs { BrowserTab, becomes_true, css, open_tab, role, wait }
import ./helpers { copy_link, drag, has_toast, in_front, open_card, saved_card, streams, throw }
import ./rules/card { Card }
import ./rules/link
import ./rules/older { mixed_json }
import ./rules/stock { blank_card, sample_card }

with test_tabs

fn greeting(words: Str) -> Card { Card { ..sample_card(), greeting: words, message: "" } }

fn link_to(card: Card) -> Text { "/#{link.fragment_for(card)}" }

// This is the example in README.md.
test "the hints lead from a blank card to a finished one, with its link and its GIF" {
  set_time_limit(120s)
  tab = open_card()
  tab.click("New")
  tab.click("Blank card")
  expect tab.is_visible("Begin by drawing one thing on the pad.") and tab.is_visible("0 in flight")
  drag(tab, "Drawing pad", [(100, 500), (500, 300), (900, 500), (500, 700)])
  expect tab.has_text(css(".hint"), "Draw a line across the card")
  drag(tab, "The card", [(100, 2400), (4700, 2500)])
  expect tab.has_text(css(".hint"), "Now throw it") and tab.is_visible("0 in flight")
  for x in [500, 2000, 3500] { throw(tab, x, x + 800) }

  expect streams(tab) == ["Rightward from the crowd 1 0.6 s 2 0.6 s 3 0.6 s"]
  expect tab.has_text(css(".hint"), "scribble a flutter") and not tab.is_visible("0 in flight")
  drag(tab, "Flutter pad", [(200, 500), (800, 500), (200, 500)])
  expect tab.has_text(css(".hint"), "Drag on the card to throw")
  tab.type("Greeting", "Well done, Sam!")

  friend = open_tab("/#{copy_link(tab)}", browser: "friend")
  expect friend.name_of(css("canvas")) == "An animated card with Caps. Well done, Sam!"
  friend.close()
  tab.click("Save GIF")
  expect becomes_true(60s, () => tab.downloads().size == 1)
  expect tab.downloads()[0].name == "graduation-card.gif" and tab.downloads()[0].body.le16(6) == 720
}

test "a copied link plays the same card in another browser" {
  tab = open_card(greeting("Bravo, Zoë"))
  friend = open_tab("/#{copy_link(tab)}", browser: "friend")
  expect friend.name_of(css("canvas")) == "An animated card with Caps, Confetti. Bravo, Zoë"
  expect friend.title() == "Bravo, Zoë" and not friend.is_visible("Undo")
  friend.click("Edit a copy")
  expect saved_card(friend) == greeting("Bravo, Zoë") and friend.value("Greeting") == "Bravo, Zoë"
}

test "opening a link leaves one's own card alone, and editing a copy can be undone" {
  tab = open_card(greeting("Mine"))
  tab.visit(link_to(greeting("Theirs")))
  tab.click("Make your own")
  expect tab.value("Greeting") == "Mine"
  tab.back()
  tab.click("Edit a copy")
  tab.click("Keep mine")
  expect tab.title() == "Theirs" and saved_card(tab) == greeting("Mine")
  tab.click("Edit a copy")
  tab.click("Replace it")
  expect tab.value("Greeting") == "Theirs" and has_toast(tab, "Undo brings back")
  tab.press("ctrl+z")
  expect tab.value("Greeting") == "Mine"
  tab.press("ctrl+shift+z")
  expect tab.value("Greeting") == "Theirs"
}

test "one press in a link's tab doesn't wipe out the card in another" {
  tab = open_card(greeting("Mine"))
  linked = open_tab(link_to(greeting("Theirs")))
  linked.click("Edit a copy")
  linked.close()
  expect saved_card(tab).greeting == "Mine" and tab.value("Greeting") == "Mine"
}

// Each is a ready-made card with just one part changed.
fn own_cards() -> List<Card> {
  var drawn = blank_card(), thrown = sample_card(), crowded = blank_card()
  drawn.fountains[0].drawing = thrown.fountains[0].drawing
  thrown.fountains[0].throws.reverse()
  crowded.crowd_line = thrown.crowd_line
  [greeting("Mine"), drawn, thrown, crowded]
}

test "nothing in the New menu or under a linked card replaces one's own without a yes" {
  set_time_limit(120s)
  mine = copy own_cards()[each(0..4)]
  tab = open_card(mine)
  is_linked = each(false, true)
  choices = if is_linked { css(".viewer button:not(.icon)") } else { role(:menuitem) }
  for choice in 0..2 {
    if is_linked { tab.visit(link_to(greeting("Theirs"))) } else { tab.click("New") }

    expect tab.count(choices) == 2
    tab.click(tab.texts(choices)[choice])
    tab.press("escape")
    tab.reload()
    expect saved_card(tab) == mine
  }
}

test "a yes starts a new card, and a ready-made one is replaced with no question" {
  tab = open_card(greeting("Mine"))
  tab.click("New")
  tab.click("Blank card")
  tab.click("Replace it")
  expect saved_card(tab) == blank_card()
  for (choice, card) in [("Sample card", sample_card()), ("Blank card", blank_card())] {
    tab.click("New")
    tab.click(choice)
    expect saved_card(tab) == card
  }
}

// This was made by the page's first version, and has two tosses straight up and back.
const early_link = "/#card=hhYsHUJbax15PJ1cq0DA3HVAoQlUG4Uc3zDkMoVDdnWcogC8nN7AwtcYlkRDYXBzCOBiowKLrfiyGegDGWAJGfwDGYQDGRAEGX4JowKLrfiyGWAJGWAJGVEJGYQDGUIJGXQJYBhGGCiiAout-LIAGWAJGcASGWAJBQ"

test "an early link still opens, and its throws are sorted afresh, as a saved card's are" {
  tab = open_card()
  tab.visit(early_link)
  tab.click("Edit a copy")
  expect streams(tab) == ["There and back from the crowd 1 0.1 s 2 0.1 s"]
  tab.reload()
  expect streams(tab) == ["There and back from the crowd 1 0.1 s 2 0.1 s"]
}

test "a damaged link says so" {
  tab = open_tab("/#{link.fragment_for(sample_card())[..200]}")
  expect tab.is_visible("This card didn't arrive in one piece")
  tab.click("Make your own")
  expect tab.value("Greeting") == "Congratulations!"
}

test "a preview plays the card, and can't change it" {
  tab = open_card()
  tab.click("Remove throw 1")
  tab.click("Play card")
  expect tab.is_visible("Pause") and tab.count(css(".guide")) == 0
  tab.press("ctrl+z")
  tab.press("escape")
  expect tab.count(css(".guide")) == 2
}

test "a card that plays by itself says nothing of a hidden throw that was just drawn" {
  tab = open_card()
  drag(tab, "The card", [(1000, 2800), (3000, 2800)])
  expect tab.screen().contains("behind the crowd") and tab.screen().contains("hidden")
  tab.click("Play card")
  expect not tab.screen().contains("behind the crowd") and not tab.screen().contains("hidden")
}

test "two tabs share the card, and Undo in one doesn't erase the other's work" {
  first = open_card()
  second = open_tab("/")
  first.click("Remove throw 1")
  second.click("Night")
  expect first.is_disabled("Undo")
  first.click("Remove throw 1")
  expect saved_card(second).sky == :night and streams(second) == ["Leftward from the crowd 1 2.0 s"]
}

test "the page still works if its storage is damaged or full" {
  tab = open_card()
  tab.store(:local, "card", `{"fountains":[]}`)
  tab.reload()
  expect tab.value("Greeting") == "Congratulations!"
  tab.set_storage_full(true)
  tab.click("Remove throw 1")
  expect tab.count(css(".guide")) == 2
}

const cut_short = `{"greeting":"Well done","fountains":[{"na`

const unreadable_notice =
  "Your saved card couldn't be read, so this is the sample. Your first change will replace it."

fn open_saved(text: Str) -> BrowserTab {
  tab = open_card()
  tab.store(:local, "card", text)
  tab.reload()
  tab
}

test "a card that was saved before throws had their own times opens, and is saved anew whole" {
  tab = open_saved(mixed_json)
  expect tab.value("Greeting") == "Bravo" and tab.count(role(:alert)) == 0
  expect streams(tab)
    == ["Rightward from the crowd 1 0.1 s 3 0.2 s", "Leftward from the crowd 2 0.1 s"]
  tab.click("Noon")
  expect saved_card(tab) == Card { ..json.decode<Card>(mixed_json), sky: :noon }
}

test "a saved card that can't be read has a notice, until the first change replaces it" {
  expect not open_card(browser: "newcomer").is_visible(unreadable_notice)
  tab = open_saved(cut_short)
  for _ in 0..2 {
    expect tab.is_visible(unreadable_notice) and tab.value("Greeting") == "Congratulations!"
    expect tab.stored(:local, "card") == cut_short
    tab.reload()
  }

  tab.click("Night")
  expect saved_card(tab) == Card { ..sample_card(), sky: :night }
  expect not tab.is_visible(unreadable_notice)
}

test "Edit a copy asks before it replaces a saved card that can't be read" {
  tab = open_saved(cut_short)
  linked = open_tab(link_to(greeting("Theirs")))
  linked.click("Edit a copy")
  expect tab.stored(:local, "card") == cut_short
  linked.click("Keep mine")
  expect tab.stored(:local, "card") == cut_short and tab.is_visible(unreadable_notice)
  linked.click("Edit a copy")
  linked.click("Replace it")
  expect saved_card(tab) == greeting("Theirs") and not tab.is_visible(unreadable_notice)
  expect not has_toast(linked, "Undo brings back")
}

test "however a saved card is damaged, it and its notice stay through all that isn't a change" {
  set_time_limit(120s)
  whole = json.encode(greeting("Mine"))
  damaged = [
    whole.first_bytes(0),
    whole.first_bytes(whole.size - 1),
    "null",
    whole.replace(`"sunset"`, `"dawn"`),
    whole.replace(`"seconds":5`, `"seconds":9`),
  ]

  text = damaged[each(0..5)]
  tab = open_saved(text)
  errands: List<(Text, List<Text>)> = [
    ("/", ["Play", "Pause", "Next frame", "Guides", "Crowd line", "Sunset", "Tumble"]),
    ("/", ["Play card", "Back to editing"]),
    ("/", ["New", "Blank card", "Keep mine", "New", "Sample card", "Keep mine"]),
    (link_to(greeting("Theirs")), ["Make your own"]),
    (link_to(sample_card()), ["Edit a copy", "Keep mine", "Make your own"]),
  ]

  for (address, buttons) in errands {
    tab.visit(address)
    for button in buttons {
      tab.click(button)
      expect tab.stored(:local, "card") == text
    }

    tab.press("ctrl+z")
    expect tab.is_visible(unreadable_notice) and tab.stored(:local, "card") == text
  }
}

test "a yes replaces a damaged card with any other, even the sample that's standing in" {
  tab = open_saved(cut_short)
  (choice, card) = each(
    ("Blank card", blank_card()),
    ("Sample card", sample_card()),
    ("Edit a copy", sample_card()),
  )

  if choice == "Edit a copy" { tab.visit(link_to(card)) } else { tab.click("New") }
  tab.click(choice)

  // A link would hold only the sample.
  expect not tab.screen().contains("copy its link")
  tab.click("Replace it")
  expect saved_card(tab) == card and not tab.is_visible(unreadable_notice)
}

test "a damaged card's notice stays if a change can't be saved" {
  tab = open_saved(cut_short)
  tab.set_storage_full(true)
  tab.click("Night")
  expect tab.is_visible(unreadable_notice) and tab.stored(:local, "card") == cut_short
  tab.set_storage_full(false)
  tab.click("Noon")
  expect saved_card(tab).sky == :noon and not tab.is_visible(unreadable_notice)
}

test "a card that's damaged while it's open stays on show, and isn't called the sample" {
  tab = open_card(greeting("Mine"))
  tab.store(:local, "card", cut_short)
  notice = "Your saved card couldn't be read. Your next change will replace it with this one."
  expect tab.is_visible(notice) and tab.stored(:local, "card") == cut_short
  tab.click("Night")
  expect saved_card(tab) == Card { ..greeting("Mine"), sky: :night } and not tab.is_visible(notice)
}

test "the editor fits a phone, a tablet and a small laptop" {
  tab = open_card()
  for thing in ["Birds", "Balloons"] {
    tab.click("Add")
    tab.click(role(:menuitem, thing))
  }

  tab.click("Near my throws")
  tab.click(css(".streams li:first-child .throw:first-child .pick"))
  for (width, height) in [(360, 700), (820, 1100), (1024, 640)] {
    tab.resize(width, height)
    expect not tab.overflows_horizontally(css("html"))
      and not tab.overflows_horizontally(css(".panel"))
    expect tab.bounding_box(css(".top")).height < 110.0

    // The switch is on one line, and clear of the other settings.
    switch = tab.bounding_box(css(".settings .switch", text: in_front))
    expect switch.height < 40.0
    expect not tab.bounding_boxes(css(".settings > :not(.switch)")).any(it => it.overlaps(switch))
  }
}

test "random arranging doesn't break the page" {
  set_time_limit(120s)
  tab = open_card()
  for button in ["Near my throws", "Throw 1, 1.8 s", "Add its mirror"] { tab.click(button) }

  tab.run_random_steps(40)
}

test "random use doesn't break the page" {
  set_time_limit(120s)
  open_card().run_random_steps(60)
}
