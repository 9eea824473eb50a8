// What's drawn over the card to show a fountain's throws, each in its stream's color.
import ../rules/card { Fountain }
import ../rules/gesture { Gesture, point_along }
import ../rules/space { card_height, card_width, path_through }
import ../rules/streams { Stream }
import ./studio

// `streams` are the fountain's own.
pub view Guides(fountain: Fountain, streams: [Stream], has_numbers: Bool) {
  for number, stream in streams key number {
    for member in stream.members {
      throw = fountain.throws.get(member) else continue
      <g class="guide stream-{number % 4}" class.selected={studio.selection == member}>
        <Arrow path={throw.path}/>
        if has_numbers { <Number path={throw.path} number={member + 1}/> }
      </g>
    }
  }
}

// The dots are evenly spaced in time, so they bunch up where the throw is slow.
view Arrow(path: Gesture) {
  live end = point_along(path, 1.0)
  live heading = @end - point_along(path, 0.9)

  <path class="edging" d={path_through(path)}/>
  <path d={path_through(path)}/>
  for beat in 0..path.size by 3 { <circle cx={path[beat].x} cy={path[beat].y} r="15"/> }
  <polygon
    points="50,0 -50,-44 -26,0 -50,44"
    transform="translate({@end.x} {@end.y}) rotate({@heading.y.atan2(@heading.x).to_degrees()})"
  />
}

// A throw may start off the card, but its number stays in view.
view Number(path: Gesture, number: Int) {
  <g transform="translate({path[0].x.clamp(80, card_width - 80)} {path[0].y.clamp(80, card_height - 80)})">
    <circle r="62"/>
    <text y="27">"{number}"</text>
  </g>
}
