// The ways to send a card to someone.
import browser
import icons { Icon }
import widgets/dialog
import widgets/toasts
import ../gif/filming { film }
import ../rules/card { Card }
import ../rules/link
import ../rules/show { Show }
import ./studio

// The clipboard is behind a port, so that a test can have it refuse.
pub port Copier {
  put(text: Str) within forever -> copied | refused
}

pub data BrowserCopier {}

pub BrowserCopier is Copier {
  fn put(self, text: Str) -> Copier.put {
    if await Clipboard.write(text) { :copied } else { :refused }
  }
}

fn address() -> Text {
  "{window.location.origin}{window.location.pathname}#{link.fragment_for(studio.card)}"
}

pub view LinkButton() {
  var uncopied: Text? = none

  action copy_link() {
    skip if running

    text = address()
    if await Copier.put(text) is :copied {
      toasts.show("Link copied. The whole card is inside it.", kind: :success)
    } else {
      @uncopied = text
    }
  }

  <button aria-label="Copy link" on.click={copy_link()}>
    <Icon name={icons.link}/>
    <span class="wide-only">"Copy link"</span>
  </button>
  if @uncopied is some(text) {
    <dialog.Dialog class="stack" aria-label="Link" on.close={@uncopied = none}>
      <label>
        "This browser wouldn't copy the link, so please copy it from here."
        <input readonly value={text}/>
      </label>
      <button on.click={@uncopied = none}>"Done"</button>
    </dialog.Dialog>
  }
}

var percent_filmed = 0

// It films the card as it was when this began, whatever is changed meanwhile.
action save_gif(card: Card, show: Frozen<Show>) {
  skip if running

  bytes = await film(card, show, percent => @percent_filmed = percent)
  Files.download(Files.from_bytes("graduation-card.gif", "image/gif", bytes))
}

// The second click of a double click mustn't cancel what the first one began.
fn press_gif_button(event: PointerEvent) {
  if event.click_count > 1 { return }
  if save_gif.running { save_gif.stop() } else { save_gif(studio.card, studio.show) }
}

pub view GifButton() {
  <button
    class="gif"
    aria-label={if save_gif.running { "Cancel the GIF" } else { "Save GIF" }}
    on.click={press_gif_button(event)}
  >
    <Icon name={if save_gif.running { icons.x } else { icons.download }}/>
    if save_gif.running { "{@percent_filmed}%" } else { <span class="wide-only">"Save GIF"</span> }
  </button>
}
