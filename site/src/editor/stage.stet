// The card as it's being made, with the throws and the crowd's line drawn over it.
import icons { Icon }
import ../player
import ../rules/space { card_height, card_margin, card_width, path_through }
import ./arranger { Arranger }
import ./guides { Guides, guides_of }
import ./studio { Tool }
import ./surface { Surface }

var shows_guides = true

live is_arranging = studio.tool == :arrange

// It says what the card still needs, or else what a drag will do.
live hint = if studio.fountain.drawing.is_empty() {
  "Begin by drawing one thing on the pad."
} else if studio.tool == :crowd {
  "Draw a line across the card, for the crowd to stand along."
} else if @is_arranging and studio.fountain.throws.is_empty() {
  "There's nothing to arrange yet. Choose Throw first."
} else if @is_arranging {
  "Drag a number, or press it and use the arrow keys."
} else if studio.fountain.throws.is_empty() {
  "Now throw it: drag up from the crowd, or in from an edge."
} else if studio.fountain.flutter is none {
  "Add more throws, or scribble a flutter for the way down."
} else {
  "Drag on the card to throw. Your speed counts too."
}

pub view Stage() {
  <div class="toolbar">
    <div class="segmented" role="group" aria-label="What a drag does">
      for tool in Tool.all {
        <button aria-pressed={studio.tool == tool} on.click={studio.pick_tool(tool)}>
          <Icon
            name={match tool {
              :throw => icons.spline
              :crowd => icons.users
              :arrange => icons.move
            }}
          />
          {tool.label}
        </button>
      }
    </div>
    <p class="hint" role="status">{@hint}</p>
    <label class="switch">
      <input
        type="checkbox"
        role="switch"
        checked={@shows_guides or @is_arranging}
        disabled={@is_arranging}
        on.change={@shows_guides = checked}
      />
      "Guides"
    </label>
  </div>
  <div class="stage">
    <player.Screen card={studio.card} show={studio.show}/>
    if @is_arranging { <Arranger/> } else { <DrawingLayer/> }
  </div>
}

view DrawingLayer() {
  <Surface
    aria-label="The card"
    width={card_width}
    height={card_height}
    margin={card_margin}
    on.finish={
      if studio.tool == :crowd { studio.draw_crowd(value) } else { studio.draw_throw(value) }
    }
  >
    view trail(spots) { <path class="trail" d={path_through(spots)}/> }
    if studio.tool == :crowd {
      <path class="crowd-line" d={path_through(studio.card.crowd_line)}/>
    } else if @shows_guides {
      <Guides fountain={studio.fountain} guides={guides_of(studio.streams)} has_numbers={true}/>
    }
  </Surface>
}
