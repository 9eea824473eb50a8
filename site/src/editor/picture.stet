// A drawing as SVG, for the pad and for thumbnails.
import ../rules/drawing { Stroke, bounds_of }

pub view Mark(stroke: Stroke) {
  <path
    d={stroke.path()}
    fill={if stroke.nib == :shape { stroke.ink.color } else { "none" }}
    stroke={stroke.ink.color}
    stroke-width={stroke.nib.width}
  />
}

pub view Thumbnail(drawing: [Stroke]) {
  <svg class="thumbnail" viewBox="-1.25 -1.25 2.5 2.5" aria-hidden="true">
    if bounds_of(drawing) is some(bounds) {
      <g transform="scale({1.0 / bounds.radius}) translate({-bounds.center.x} {-bounds.center.y})">
        for i, stroke in drawing key i { <Mark stroke={stroke}/> }
      </g>
    }
  </svg>
}
