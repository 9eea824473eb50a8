// Writes a GIF that loops forever, a frame at a time.
import ./lzw
import ./palette { Palette, most_colors }

const unchanged = u8(most_colors)

// `shown` has the color of each pixel after the frames so far.
pub type Gif { width: u16, height: u16, palette: Palette, shown: List<u8>, bytes: List<u8> }

pub fn Gif.new(width: u16, height: u16, take palette: Palette) -> Gif {
  var bytes = List<u8>()
  bytes.extend("GIF89a")
  bytes.put_le16(width)
  bytes.put_le16(height)

  // There's one table of 256 colors, for all the frames.
  bytes.extend([0xf7, 0, 0])
  bytes.extend(palette.table())

  // This extension gives the number of repeats, where 0 is no limit.
  bytes.extend([0x21, 0xff, 11])
  bytes.extend("NETSCAPE2.0")
  bytes.extend([3, 1, 0, 0, 0])
  Gif { width, height, palette, shown: List.filled(Int(width) * height, unchanged), bytes }
}

// A pixel that hasn't changed is written as transparent, which compresses to almost nothing.
pub fn Gif.add_frame(edit self, picture: [u8], hundredths: u16) {
  require picture.size == 4 * @shown.size

  var pixels = @palette.indexes_of(picture, @width)
  for i in 0..pixels.size {
    if pixels[i] == @shown[i] { pixels[i] = unchanged } else { @shown[i] = pixels[i] }
  }

  // The frame has a transparent color, and is left in place under the next one.
  @bytes.extend([0x21, 0xf9, 4, 0b101])
  @bytes.put_le16(hundredths)
  @bytes.extend([unchanged, 0])

  // It covers the whole picture, and its pixels have eight bits.
  @bytes.extend([0x2c, 0, 0, 0, 0])
  @bytes.put_le16(@width)
  @bytes.put_le16(@height)
  @bytes.extend([0, 8])
  for block in lzw.compress(pixels).chunks(255) {
    @bytes.push(u8(block.size))
    @bytes.extend(block)
  }

  @bytes.push(0)
}

pub fn Gif.finish(take self) -> List<u8> { @bytes + [0x3b] }
