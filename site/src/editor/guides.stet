// What's drawn over the card to show a fountain's throws, each in its stream's color.
import ../rules/card { Fountain }
import ../rules/crowd { Crowd, column_width }
import ../rules/gesture { Gesture, point_along }
import ../rules/places { stretch_of }
import ../rules/source { Source }
import ../rules/space { Spot, card_height, card_width, path_through }
import ../rules/streams { Stream }
import ./studio

const band_width = 200

const stream_colors: [Literal; 4] = ["#ffffff", "#7ff0dc", "#ffe27a", "#ffb3d1"]

// The style sheet gets this as `--stream`.
pub fn stream_color(number: Int) -> Literal { stream_colors[number % stream_colors.size] }

// The index of a throw, with what its stream gives it.
pub data Guide { key index: Int, source: Source, color: Literal }

// Later streams come later, and so are drawn on top.
pub fn guides_of(streams: [Stream]) -> List<Guide> {
  var guides = List<Guide>()
  for number, stream in streams {
    for index in stream.members {
      guides.push(Guide { index, source: stream.source, color: stream_color(number) })
    }
  }

  guides
}

// `guides` are the fountain's own. Every band lies under every arrow.
pub view Guides(fountain: Fountain, guides: [Guide], has_numbers: Bool) {
  if fountain.launch == :near_throws {
    for guide in guides {
      throw = fountain.throws.get(guide.index) else continue
      stretch = stretch_of(throw, fountain.distance, guide.source, studio.show.crowd)
      <path
        class="band"
        style.--stream={guide.color}
        d={band_along(stretch, guide.source, studio.show.crowd)}
      />
    }
  }
  for guide in guides {
    throw = fountain.throws.get(guide.index) else continue
    <g class="guide" class.selected={studio.selection == guide.index} style.--stream={guide.color}>
      <Arrow path={throw.path}/>
      if has_numbers { <Number path={throw.path} number={guide.index + 1}/> }
    </g>
  }
}

// The outline of a band that lies along the crowd's top, or just inside an edge.
fn band_along(stretch: (Int, Int), source: Source, crowd: Crowd) -> Text {
  (first, last) = stretch
  places =
    List.filled_by((last - first).ceil_div(column_width), i => first + i * column_width) + [last]
  outer = places.map(place => band_spot(place, 0, source, crowd))
  inner = places.reversed().map(place => band_spot(place, band_width, source, crowd))
  "{path_through(outer + inner)}Z"
}

// `depth` is how far across the band this is, toward the sky.
fn band_spot(place: Int, depth: Int, source: Source, crowd: Crowd) -> Spot {
  match source {
    :crowd => Spot {
      x: place,
      y: (crowd.top_at(place) + band_width / 2).clamp(band_width, card_height) - depth,
    }
    :top => Spot { x: place, y: depth }
    :left => Spot { x: depth, y: place }
    :right => Spot { x: card_width - depth, y: place }
  }
}

// The dots are evenly spaced in time, so they bunch up where the throw is slow.
view Arrow(path: Gesture) {
  live end = point_along(path, 1.0)
  live heading = @end - point_along(path, 0.9)

  <path class="edging" d={path_through(path)}/>
  <path d={path_through(path)}/>
  for beat in 0..path.size by 3 { <circle cx={path[beat].x} cy={path[beat].y} r="15"/> }
  <polygon
    points="50,0 -50,-44 -26,0 -50,44"
    transform="translate({@end.x} {@end.y}) rotate({@heading.y.atan2(@heading.x).to_degrees()})"
  />
}

// A throw may start off the card, but its number stays in view.
view Number(path: Gesture, number: Int) {
  <g transform="translate({path[0].x.clamp(80, card_width - 80)} {path[0].y.clamp(80, card_height - 80)})">
    <circle r="62"/>
    <text y="27">"{number}"</text>
  </g>
}
