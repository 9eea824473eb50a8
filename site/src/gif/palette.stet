// Chooses a GIF's colors, and matches pixels to them. A picture is four bytes for each pixel: red,
// green, blue and an opacity that's ignored.
import vectors { Vec3, vec3 }

// The 256th entry is left for pixels that haven't changed.
pub const most_colors = 255

// Colors are told apart by the top six bits of each channel.
const shade_count = 64 * 64 * 64
const unmatched: u8 = 255

// This pattern is added to the pixels, to break up the bands in a gradient. It doesn't move, so a
// still sky is the same in every frame.
const dither = [-4, 0, -3, 1, 2, -2, 3, -1, -3, 1, -4, 0, 3, -1, 2, -2]

type Color = Vec3<F64>
data Shade { color: Color, weight: F64 }

// `error` is how badly `mean` stands for the shades, and `channel` is where they differ most.
data Cluster { shades: List<Shade>, mean: Color, error: F64, channel: Int }

// `matches` remembers the nearest color to each shade.
pub type Palette { colors: List<Color>, matches: List<u8> }

// Keeps splitting the cluster of shades that's worst served by its mean.
pub fn Palette.new(picture: [u8]) -> Palette {
  require picture.size >= 4

  var clusters: List<Cluster> = [cluster_of(shades_in(picture))]
  while clusters.size < most_colors {
    clusters.sort_with((a, b) => a.error < b.error)
    if clusters[clusters.size - 1].error < 0.001 { break }
    worst = clusters.remove(clusters.size - 1)
    middle = worst.mean.component(worst.channel)
    clusters.push(
      cluster_of(worst.shades.filter(shade => shade.color.component(worst.channel) < middle))
    )
    clusters.push(
      cluster_of(worst.shades.filter(shade => shade.color.component(worst.channel) >= middle))
    )
  }

  Palette {
    colors: clusters.map(cluster => cluster.mean),
    matches: List.filled(shade_count, unmatched),
  }
}

fn shade_at(picture: [u8], pixel: Int, nudge: Int) -> Int {
  var shade = 0
  for channel in 0..3 {
    shade = shade * 64 + ((Int(picture[4 * pixel + channel]) + nudge).clamp(0, 255) >> 2)
  }

  shade
}

fn color_of(shade: Int) -> Color {
  vec3(F64(shade / 4096), F64(shade / 64 % 64), F64(shade % 64)) * 4.0 + 1.5
}

// Weighing by the square root keeps the sky from taking the colors that small things need.
fn shades_in(picture: [u8]) -> List<Shade> {
  var counts = List.filled(shade_count, 0), shades = List<Shade>()
  for pixel in 0..picture.size / 4 { counts[shade_at(picture, pixel, 0)] += 1 }

  for shade, count in counts {
    if count > 0 {
      shades.push(Shade { color: color_of(shade), weight: F64(count).sqrt() })
    }
  }

  shades
}

fn cluster_of(take shades: List<Shade>) -> Cluster {
  total = shades.sum(shade => shade.weight)
  var mean = vec3(0.0, 0.0, 0.0), spread = vec3(0.0, 0.0, 0.0)
  for shade in shades { mean += shade.color * (shade.weight / total) }

  for shade in shades {
    spread += (shade.color - mean).times(shade.color - mean) * shade.weight
  }

  Cluster { shades, mean, error: spread.x + spread.y + spread.z, channel: spread.dominant_axis() }
}

// The red, green and blue of 256 entries.
pub fn Palette.table(self) -> List<u8> {
  List.filled_by(256 * 3, i => {
    color = @colors.get(i / 3) else return u8(0)
    u8(color.component(i % 3).round().to_int_clamped(0, 255))
  })
}

pub fn Palette.indexes_of(edit self, picture: [u8], width: Int) -> List<u8> {
  var indexes = List.filled(picture.size / 4, u8(0))
  for pixel in 0..indexes.size {
    shade = shade_at(picture, pixel, dither[pixel / width % 4 * 4 + pixel % width % 4])
    if @matches[shade] == unmatched { @matches[shade] = nearest(@colors, color_of(shade)) }
    indexes[pixel] = @matches[shade]
  }

  indexes
}

fn nearest(colors: [Color], wanted: Color) -> u8 {
  var best = 0
  for i, color in colors {
    if (color - wanted).length_squared() < (colors[best] - wanted).length_squared() { best = i }
  }

  u8(best)
}
