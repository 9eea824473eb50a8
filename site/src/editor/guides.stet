// What's drawn over the card to show a fountain's throws, each in its stream's color.
import ../rules/blend { stretch_of }
import ../rules/card { Fountain }
import ../rules/crowd { Crowd, column_width }
import ../rules/gesture { Gesture, point_along }
import ../rules/space { Spot, card_height, card_width, path_through }
import ../rules/streams { Source, Stream }
import ./studio

const band_width = 200

// `streams` are the fountain's own.
pub view Guides(fountain: Fountain, streams: [Stream], has_numbers: Bool) {
  if fountain.launch == :near_throws { <Bands fountain={fountain} streams={streams}/> }
  for number, stream in streams key number {
    for member in stream.members {
      throw = fountain.throws.get(member) else continue
      <g class="guide stream-{number % 4}" class.selected={studio.selection == member}>
        <Arrow path={throw.path}/>
        if has_numbers { <Number path={throw.path} number={member + 1}/> }
      </g>
    }
  }
}

view Bands(fountain: Fountain, streams: [Stream]) {
  for number, stream in streams key number {
    for member in stream.members {
      throw = fountain.throws.get(member) else continue
      source = stream.course.source
      (first, last) = stretch_of(throw, fountain.distance, source, studio.show.crowd)
      <path
        class="band stream-{number % 4}"
        d={band_between(first, last, source, studio.show.crowd)}
      />
    }
  }
}

// The outline of a band that lies along the crowd's top, or just inside an edge.
fn band_between(first: Int, last: Int, source: Source, crowd: Crowd) -> Text {
  places =
    List.filled_by((last - first).ceil_div(column_width), i => first + i * column_width) + [last]
  outer = places.map(place => band_spot(place, 0, source, crowd))
  inner = places.reversed().map(place => band_spot(place, band_width, source, crowd))
  "{path_through(outer + inner)}Z"
}

// `depth` is how far across the band this is, toward the sky.
fn band_spot(place: Int, depth: Int, source: Source, crowd: Crowd) -> Spot {
  match source {
    :crowd => Spot {
      x: place,
      y: (crowd.top_at(place) + band_width / 2).clamp(band_width, card_height) - depth,
    }
    :top => Spot { x: place, y: depth }
    :left => Spot { x: depth, y: place }
    :right => Spot { x: card_width - depth, y: place }
  }
}

// The dots are evenly spaced in time, so they bunch up where the throw is slow.
view Arrow(path: Gesture) {
  live end = point_along(path, 1.0)
  live heading = @end - point_along(path, 0.9)

  <path class="edging" d={path_through(path)}/>
  <path d={path_through(path)}/>
  for beat in 0..path.size by 3 { <circle cx={path[beat].x} cy={path[beat].y} r="15"/> }
  <polygon
    points="50,0 -50,-44 -26,0 -50,44"
    transform="translate({@end.x} {@end.y}) rotate({@heading.y.atan2(@heading.x).to_degrees()})"
  />
}

// A throw may start off the card, but its number stays in view.
view Number(path: Gesture, number: Int) {
  <g transform="translate({path[0].x.clamp(80, card_width - 80)} {path[0].y.clamp(80, card_height - 80)})">
    <circle r="62"/>
    <text y="27">"{number}"</text>
  </g>
}
