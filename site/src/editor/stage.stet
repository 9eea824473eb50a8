// The card as it's being made, with the throws and the crowd's line drawn over it.
import icons { Icon }
import ../player
import ../rules/gesture { Gesture, point_along }
import ../rules/space { card_height, card_margin, card_width, path_through }
import ./studio { Tool }
import ./surface { Surface }

var shows_guides = true

// It says what the card still needs, or else what a drag will do.
live hint = if studio.fountain.drawing.is_empty() {
  "Begin by drawing one thing on the pad."
} else if studio.tool == :crowd {
  "Draw a line across the card, for the crowd to stand along."
} else if studio.fountain.throws.is_empty() {
  "Now throw it: drag up from the crowd, or in from an edge."
} else if studio.fountain.flutter is none {
  "Add more throws, or scribble a flutter for the way down."
} else {
  "Drag on the card to throw. Your speed counts too."
}

pub view Stage() {
  <div class="toolbar">
    <div class="segmented" role="group" aria-label="What a drag draws">
      for tool in Tool.all {
        <button aria-pressed={studio.tool == tool} on.click={studio.pick_tool(tool)}>
          <Icon name={if tool == :throw { icons.spline } else { icons.users }}/>
          {tool.label}
        </button>
      }
    </div>
    <p class="hint" role="status">{@hint}</p>
    <label class="switch">
      <input type="checkbox" role="switch" checked={edit @shows_guides}/>
      "Guides"
    </label>
  </div>
  <div class="stage">
    <player.Screen card={studio.card} show={studio.show}/>
    <Surface
      aria-label="The card"
      width={card_width}
      height={card_height}
      margin={card_margin}
      on.finish={studio.finish_drag(value)}
    >
      view trail(spots) { <path class="trail" d={path_through(spots)}/> }
      if studio.tool == :crowd {
        <path class="crowd-line" d={path_through(studio.card.crowd_line)}/>
      } else if @shows_guides {
        for number, stream in studio.streams key number {
          for member in stream.members {
            if studio.fountain.throws.get(member) is some(throw) {
              <Guide throw={throw.path} number={member + 1} stream={number}/>
            }
          }
        }
      }
    </Surface>
  </div>
}

// The dots are evenly spaced in time, so they bunch up where the throw is slow.
view Guide(throw: Gesture, number: Int, stream: Int) {
  live end = point_along(throw, 1.0)
  live heading = @end - point_along(throw, 0.9)

  <g class="guide stream-{stream % 4}">
    <path class="edging" d={path_through(throw)}/>
    <path d={path_through(throw)}/>
    for beat in 0..throw.size by 3 { <circle cx={throw[beat].x} cy={throw[beat].y} r="15"/> }
    <polygon
      points="50,0 -50,-44 -26,0 -50,44"
      transform="translate({@end.x} {@end.y}) rotate({@heading.y.atan2(@heading.x).to_degrees()})"
    />
    // A throw may start off the card, but its number stays in view.
    <g transform="translate({throw[0].x.clamp(80, card_width - 80)} {throw[0].y.clamp(80, card_height - 80)})">
      <circle r="62"/>
      <text y="27">"{number}"</text>
    </g>
  </g>
}
