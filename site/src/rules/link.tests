import bytes { Bytes }
import json
import ./stock { blank_card, sample_card }

test "a link gives back its card" {
  card = each(sample_card(), Card { ..blank_card(), greeting: "Zoë 🎓 & #1", sky: :night })
  expect contents_of(fragment_for(card)) == :card(card)
}

test "a link that's cut short is damaged, and another fragment isn't a card at all" {
  fragment = fragment_for(sample_card())
  for size in 5..fragment.size by 97 { expect contents_of(fragment[..size]) == :damaged }

  expect contents_of("card=!!") == :damaged and contents_of("top") == :nothing
}

// These are written as a card is, but have none of its limits.
data LooseFountain { name: Text = "Caps", rate: Int }
data LooseCard is Bytes { fountains: List<LooseFountain> }

fn opens(rates: [Int]) -> Bool {
  card = LooseCard { fountains: rates.map(rate => LooseFountain { rate }) }
  contents_of("card={codec.base64_url(bytes.encode(card))}") is :card(_)
}

test "a link can't ask for more than the page allows" {
  expect opens([30])
  expect not opens([31]) and not opens([]) and not opens([1, 1, 1, 1, 1, 1])
}

test "a card can't have a time or a distance that the page doesn't allow" {
  whole = json.encode(sample_card())
  for (usual, good, bad) in [
    (`"beats":54`, `"beats":180`, `"beats":181`),
    (`"beats":54`, `"beats":1`, `"beats":0`),
    (`"distance":300`, `"distance":1500`, `"distance":1550`),
    (`"distance":300`, `"distance":0`, `"distance":25`),
  ] {
    expect json.try_decode<Card>(whole.replace(usual, good)) is not none
    expect json.try_decode<Card>(whole.replace(usual, bad)) is none
  }
}
