// The ways to send a card to someone.
import browser
import icons { Icon }
import widgets/dialog
import widgets/toasts
import ../rules/link
import ./studio

fn address() -> Text {
  "{window.location.origin}{window.location.pathname}#{link.fragment_for(studio.card)}"
}

pub view LinkButton() {
  var uncopied: Text? = none

  action copy_link() {
    skip if running

    text = address()
    if await Clipboard.write(text) {
      toasts.show("Link copied. The whole card is inside it.", kind: :success)
    } else {
      @uncopied = text
    }
  }

  <button aria-label="Copy link" on.click={copy_link()}>
    <Icon name={icons.link}/>
    <span class="wide-only">"Copy link"</span>
  </button>
  if @uncopied is some(text) {
    <dialog.Dialog class="stack" aria-label="Link" on.close={@uncopied = none}>
      <label>
        "This browser wouldn't copy the link, so please copy it from here."
        <input readonly value={text}/>
      </label>
      <button on.click={@uncopied = none}>"Done"</button>
    </dialog.Dialog>
  }
}
