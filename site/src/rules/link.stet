// A link carries its whole card after the #, which a browser never sends to a server.
import bytes
import codec
import ./card { Card }

const prefix = "card="

// `damaged` is a link that was meant to hold a card, such as one that was cut short.
pub type Contents = nothing | damaged | card(Card)

pub fn fragment_for(card: Card) -> Text { "{prefix}{codec.base64_url(bytes.encode(card))}" }

pub fn contents_of(fragment: Str) -> Contents {
  code = fragment.strip_prefix(prefix) else return :nothing
  encoded = codec.from_base64(code) else return :damaged
  :card(bytes.try_decode<Card>(encoded) else return :damaged)
}
