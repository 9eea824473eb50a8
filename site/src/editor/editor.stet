// The screen on which a card is made.
import icons { Icon }
import ../player
import ./dressing { Dressing }
import ./fountains { FountainPanel }
import ./stage { Stage }
import ./studio

pub view Editor() {
  <div class="editor">
    <header class="top">
      <h1><Icon name={icons.graduation_cap}/>"Graduation Cap Fountain"</h1>
      <div class="row">
        <button
          class="icon ghost"
          aria-label="Undo"
          data-tip="Undo"
          disabled={not studio.can_undo}
          on.click={studio.undo_change()}
        >
          <Icon name={icons.undo_2}/>
        </button>
        <button
          class="icon ghost"
          aria-label="Redo"
          data-tip="Redo"
          disabled={not studio.can_redo}
          on.click={studio.redo_change()}
        >
          <Icon name={icons.redo_2}/>
        </button>
      </div>
    </header>
    <main class="workbench">
      <Stage/>
      <player.Transport show={studio.show}/>
      <Dressing/>
    </main>
    <FountainPanel/>
  </div>
}
