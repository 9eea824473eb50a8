// The screen on which a card is made.
import icons { Icon }
import widgets/menus
import ../player
import ../rules/card { Card }
import ../rules/stock { blank_card, sample_card }
import ./dressing { Dressing }
import ./fountains { FountainPanel }
import ./sharing { GifButton, LinkButton }
import ./stage { Stage }
import ./steps
import ./studio

pub view Editor(on.preview) {
  <div class="editor">
    <header class="top">
      <h1><Icon name={icons.graduation_cap}/>"Graduation Cap Fountain"</h1>
      <div class="row">
        <UndoButtons/>
        <NewMenu/>
        <LinkButton/>
        <GifButton/>
        <button class="primary" aria-label="Play card" on.click={on.preview()}>
          <Icon name={icons.party_popper}/>
          <span class="wide-only">"Play card"</span>
        </button>
      </div>
    </header>
    <main class="workbench">
      if studio.notice is some(notice) { <p class="alert warning" role="alert">{notice}</p> }
      <Stage/>
      <player.Transport show={studio.show}/>
      <Dressing/>
    </main>
    <FountainPanel/>
  </div>
}

view UndoButtons() {
  <button
    class="icon ghost"
    aria-label="Undo"
    data-tip="Undo"
    disabled={not steps.can_undo}
    on.click={studio.undo_change()}
  >
    <Icon name={icons.undo_2}/>
  </button>
  <button
    class="icon ghost"
    aria-label="Redo"
    data-tip="Redo"
    disabled={not steps.can_redo}
    on.click={studio.redo_change()}
  >
    <Icon name={icons.redo_2}/>
  </button>
}

action start_over(fresh: Card) {
  skip if running

  _ = await studio.start_from(fresh)
}

view NewMenu() {
  <menus.Menu class="ghost">
    view label() { "New" <Icon name={icons.chevron_down}/> }
    <menus.MenuItem on.click={start_over(blank_card())}>"Blank card"</menus.MenuItem>
    <menus.MenuItem on.click={start_over(sample_card())}>"Sample card"</menus.MenuItem>
  </menus.Menu>
}
