// Shows the card in the page's link if it has one, and otherwise the editor.
import router
import widgets/dialog
import widgets/shortcuts { Command }
import widgets/toasts
import widgets/tooltips
import ./editor/editor { Editor }
import ./editor/sharing { BrowserCopier, Copier }
import ./editor/studio
import ./player
import ./rules/card { Card }
import ./rules/link
import ./viewer { Viewer }

with Copier = BrowserCopier {}

type Shortcut = undo | redo | leave_preview | nudge(across: Int, down: Int)

var is_previewing = false
var listener = shortcuts.Listener()

live received = link.contents_of(router.fragment())

live commands: List<Command<Shortcut>> = if @received is not :nothing {
  []
} else if @is_previewing {
  [Command { id: :leave_preview, label: "Back to editing", keys: "escape" }]
} else {
  [
    Command { id: :undo, label: "Undo", keys: "mod+z" },
    Command { id: :redo, label: "Redo", keys: "mod+shift+z" },
    Command { id: :redo, label: "Redo", keys: "mod+y" },
  ] + @arrow_commands
}

live arrow_commands: List<Command<Shortcut>> = if studio.selection is none {
  []
} else {
  [
    Command { id: :nudge(-1, 0), label: "Move left", keys: "left" },
    Command { id: :nudge(1, 0), label: "Move right", keys: "right" },
    Command { id: :nudge(0, -1), label: "Move up", keys: "up" },
    Command { id: :nudge(0, 1), label: "Move down", keys: "down" },
  ]
}

fn is_focus_using_arrows() -> Bool {
  Window.find("input:not([role=switch]), [role=tab], [role=menuitem], [aria-haspopup]", "")
    .any(found => found.1)
}

fn press(event: KeyEvent) {
  if event.key.starts_with("Arrow") and is_focus_using_arrows() { return }
  shortcut = @listener.press(event, @commands) else return
  match shortcut {
    :undo => studio.undo_change()
    :redo => studio.redo_change()
    :leave_preview => @is_previewing = false
    :nudge(across, down) => studio.nudge_selected(across, down, event.repeat)
  }
}

fn preview() {
  @is_previewing = true
  player.start()
}

fn open_editor() {
  @is_previewing = false
  router.push("?")
}

action edit_copy(card: Card) {
  skip if running

  if await studio.start_from(card) { open_editor() }
}

view Page() {
  <div class="dark" on.keydown={press(event)}>
    match @received {
      :card(card) => <Viewer card={card}>
        <button class="ghost" on.click={edit_copy(card)}>"Edit a copy"</button>
        <button class="ghost" on.click={open_editor()}>"Make your own"</button>
      </Viewer>
      :damaged => <main class="viewer">
        <h1>"This card didn't arrive in one piece"</h1>
        <p class="muted">"Its link may have been cut short. Ask the sender for the whole of it."</p>
        <button class="primary" on.click={open_editor()}>"Make your own"</button>
      </main>
      :nothing => if @is_previewing {
        <Viewer card={studio.card}>
          <button class="ghost" autofocus on.click={@is_previewing = false}>
            "Back to editing"
          </button>
        </Viewer>
      } else {
        <Editor on.preview={preview()}/>
      }
    }
    <dialog.ConfirmDialog/>
    <toasts.ToastList/>
    <tooltips.Tooltips/>
  </div>
}
