// The most that any channel of any pixel is changed by a palette that was made for the picture.
fn worst_error(picture: [u8]) -> Int {
  var palette = Palette(picture), worst = 0
  table = palette.table()
  for pixel, index in palette.indexes_of(picture, 10) {
    expect index < most_colors
    for channel in 0..3 {
      worst =
        max(worst, (Int(table[3 * Int(index) + channel]) - picture[4 * pixel + channel]).abs())
    }
  }

  worst
}

test "a few colors are kept almost exactly" {
  expect worst_error([u8(255), 0, 0, 255]) <= 2
  expect worst_error([u8(255), 0, 0, 255, 0, 90, 200, 255, 255, 255, 255, 255]) <= 2
}

test "one green speck isn't lost in a sky of a thousand shades" {
  var picture: List<u8> = [0, 255, 0, 255]
  for i in 0..20_000 { picture.extend([u8(i % 250), 40, u8(130 + i / 250), 255]) }

  expect worst_error(picture) <= 12
}
