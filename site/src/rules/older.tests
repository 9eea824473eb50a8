// Cards that older pages wrote, with the fingerprints of the shows that they planned for them then.
import codec
import json
import sha256
import ./card { Card }
import ./launch { show_of }
import ./link
import ./space { path_through }
import ./stock { sample_card }

// Two arcs, 1600 high, go inward from (300, 2400) and (4500, 2400), over a level crowd.
pub const arch_link = "card=hhYsHUJbax15PJ1cq0DA3HVAoQlUG4Uc3zDkMoVDdnWcogC8nN7AwtcYlkRDYXBzCOBitQKLrfiyGSwBGWAJGZABGTAIGfQBGSAHGVgCGTAGGbwCGWAFGSADGbAEGYQDGSAEGegDGbADGUwEGWADGbAEGTADGRQFGSADGXgFGTADGdwFGWADGUAGGbADGaQGGSAEGQgHGbAEGWwHGWAFGdAHGTAGGTQIGSAHGZgIGTAIGfwIGWAJtQKLrfiyGZQRGWAJGTARGTAIGcwQGSAHGWgQGTAGGQQQGWAFGaAPGbAEGTwPGSAEGdgOGbADGXQOGWADGRAOGTADGawNGSADGUgNGTADGeQMGWADGYAMGbADGRwMGSAEGbgLGbAEGVQLGWAFGfAKGTAGGYwKGSAHGSgKGTAIGcQJGWAJoQP6EUYvp-7Au_zAKx2hAout-LIZ9AEZ9AEYRhgoogKLrfiyABlgCRnAEhlgCQU"

// This has caps from an uneven crowd, and birds from above and from both sides.
const mixed_link = "card=hhYsHUJbax15PJ1cq0DAv3lFQnJhdm-iCVQbhRzfMOQyhUN2dZyiALyc3sDC1xhaRENhcHMFowKLrfiyGSwBGfQBGbwCGcIBGZABGVgCY6UCi634shmEAxlgCRkzBBncBRniBBmwBBmRBRncBRlABhlgCaQCi634shm4CxlgCRkSCxlABhlrChlABhnECRlgCaYCi634shmYCBlgCRnoCBngBBk4CRmgAhmICRmgAhnYCRngBBkoChlgCaED-hFGL6fuwLv8wCsdoQKLrfiyGfQBGfQBGB4YKMAT3RiWRUJpcmRzA-BkowKLrfiyABlYAhksARn0ARm8AhkmAqICi634sjjHGdwFGfQBGRQFowKLrfiyGegDABlMBBmQARkaBBmEA6ICi634shnAEhmEAxloEBkgA6ED-hFGL6fuwLv8wCsdoQKLrfiyGfQBGfQBGC0YZKMCi634shm8AhnECRnQBxmYCBmgDxkoCgM"

pub const mixed_json = `{"greeting":"Bravo","message":"","sky":"night","seconds":3,"crowd_line":[{"x":700,"y":2500},{"x":2000,"y":2200},{"x":4000,"y":2600}],"fountains":[{"name":"Caps","drawing":[{"ink":"black","nib":"pen","outline":[{"x":500,"y":500}]}],"throws":[[{"x":900,"y":2400},{"x":1075,"y":1500},{"x":1250,"y":1200},{"x":1425,"y":1500},{"x":1600,"y":2400}],[{"x":3000,"y":2400},{"x":2834,"y":1600},{"x":2667,"y":1600},{"x":2500,"y":2400}],[{"x":2200,"y":2400},{"x":2280,"y":1248},{"x":2360,"y":672},{"x":2440,"y":672},{"x":2520,"y":1248},{"x":2600,"y":2400}]],"flutter":[{"x":300,"y":500},{"x":700,"y":450},{"x":400,"y":600}],"motion":"tumble","rate":5,"reach":90,"speed":30,"variety":40},{"name":"Birds","drawing":[{"ink":"black","nib":"pen","outline":[{"x":500,"y":500}]}],"throws":[[{"x":0,"y":600},{"x":300,"y":500},{"x":700,"y":550}],[{"x":-200,"y":1500},{"x":500,"y":1300}],[{"x":1000,"y":0},{"x":1100,"y":400},{"x":1050,"y":900}],[{"x":4800,"y":900},{"x":4200,"y":800}]],"motion":"fly","rate":3,"reach":150,"speed":45,"variety":100}]}`

// It's the same card, written before a thing could fly in front of the crowd. Its caps have a
// retimed throw, and launch near their throws.
pub const arranged_link = "card=hhYsHUJbax15PJ1cq0DAv3lFQnJhdm-iDAAAVBuFHN8w5DLROoVDdnWcogC83smc3gLAwtcYWkRDYXBzBRiWowKLrfiyGSwBGfQBGbwCGcIBGZABGVgCowIeCrHJGEulAout-LIZhAMZYAkZMwQZ3AUZ4gQZsAQZkQUZ3AUZQAYZYAkDpAKLrfiyGbgLGWAJGRILGUAGGWsKGUAGGcQJGWAJBaYCi634shmYCBlgCRnoCBngBBk4CRmgAhmICRmgAhnYCRngBBkoChlgCaED-hFGL6fuwLv8wCsdoQKLrfiyGfQBGfQBGB7AQ0YYKALAE90YlkVCaXJkcwMZLAHgpAIeCrHJAqMCi634sgAZWAIZLAEZ9AEZvAIZJgIBogKLrfiyOMcZ3AUZ9AEZFAUCowKLrfiyGegDABlMBBmQARkaBBmEAwGiAout-LIZwBIZhAMZaBAZIAOhA_oRRi-n7sC7_MArHaECi634shn0ARn0ARgtwC0MGGSjAout-LIZvAIZxAkZ0AcZmAgZoA8ZKAoD"

pub const arranged_json = `{"greeting":"Bravo","message":"","sky":"night","seconds":3,"crowd_line":[{"x":700,"y":2500},{"x":2000,"y":2200},{"x":4000,"y":2600}],"fountains":[{"stet_version":2,"name":"Caps","drawing":[{"ink":"black","nib":"pen","outline":[{"x":500,"y":500}]}],"throws":[{"path":[{"x":900,"y":2400},{"x":1075,"y":1500},{"x":1250,"y":1200},{"x":1425,"y":1500},{"x":1600,"y":2400}],"beats":75},{"path":[{"x":3000,"y":2400},{"x":2834,"y":1600},{"x":2667,"y":1600},{"x":2500,"y":2400}],"beats":3},{"path":[{"x":2200,"y":2400},{"x":2280,"y":1248},{"x":2360,"y":672},{"x":2440,"y":672},{"x":2520,"y":1248},{"x":2600,"y":2400}],"beats":5}],"flutter":[{"x":300,"y":500},{"x":700,"y":450},{"x":400,"y":600}],"motion":"tumble","rate":5,"reach":90,"speed":30,"variety":40,"launch":"near_throws","distance":150},{"stet_version":2,"name":"Birds","drawing":[{"ink":"black","nib":"pen","outline":[{"x":500,"y":500}]}],"throws":[{"path":[{"x":0,"y":600},{"x":300,"y":500},{"x":700,"y":550}],"beats":2},{"path":[{"x":-200,"y":1500},{"x":500,"y":1300}],"beats":1},{"path":[{"x":1000,"y":0},{"x":1100,"y":400},{"x":1050,"y":900}],"beats":2},{"path":[{"x":4800,"y":900},{"x":4200,"y":800}],"beats":1}],"motion":"fly","rate":3,"reach":150,"speed":45,"variety":100,"launch":"all_along","distance":300}]}`

pub fn card_in(fragment: Str) -> Card {
  :card(card) = link.contents_of(fragment) else panic("the link didn't open")
  card
}

// It covers every frame of every copy.
fn fingerprint(card: Card) -> Text {
  var hash = sha256.Sha256()
  for flight in show_of(card).flights {
    look = flight.look
    hash.add("{flight.launch} {flight.track.reach} {look.fountain} {look.tint} {look.apex} ")
    hash.add("{look.turns} {look.phase.to_fixed(9)} {path_through(flight.track.spots)}\n")
  }

  codec.hex(hash.digest()[..8])
}

test "an older link, an older saved card and the sample play just as they did" {
  expect fingerprint(card_in(arch_link)) == "d5534474b78154e3"
  expect fingerprint(card_in(mixed_link)) == "517a51ebc282166a"
  expect json.decode<Card>(mixed_json) == card_in(mixed_link)
  expect fingerprint(sample_card()) == "757598d24929f0c6"
}

test "a link and a saved card with a retimed throw and Near my throws play just as they did" {
  card = card_in(arranged_link)
  expect card.fountains[0].throws[0].beats == 75 and card.fountains[0].launch == :near_throws
  expect fingerprint(card) == "57414c076ca368c4"
  expect json.decode<Card>(arranged_json) == card
}

test "every thing in the sample and in an older link is behind the crowd" {
  for card in [sample_card(), card_in(arch_link), card_in(mixed_link), card_in(arranged_link)] {
    expect card.fountains.all(fountain => not fountain.is_in_front)
  }
}
