import random

// A plain reader, which follows the GIF specification and shares nothing with the writer.
pub fn expand(packed: [u8]) -> List<u8> {
  var table = List<List<u8>>(), pixels = List<u8>(), previous = List<u8>(), at = 0, width = 9
  loop {
    var code = 0
    for bit in 0..width {
      code += ((Int(packed[(at + bit) / 8]) >> ((at + bit) % 8)) & 1) << bit
    }

    at += width
    if code == 257 { return pixels }
    if code == 256 {
      table = List.filled_by(258, i => [u8.wrap(i)])
      (previous, width) = ([], 9)
      continue
    }

    run = if code == table.size { previous + [previous[0]] } else { copy table[code] }
    if not previous.is_empty() and table.size < 4096 { table.push(previous + [run[0]]) }
    if table.size == 1 << width and width < 12 { width += 1 }
    pixels.extend(run)
    previous = run
  }
}

fn noise(size: Size, colors: Int) -> List<u8> {
  var rng = random.new(1), pixels = List<u8>()
  for _ in 0..size { pixels.push(u8(rng.below(colors))) }

  pixels
}

test "any pixels read back" (first: u8, rest: List<u8>) {
  pixels = [first][..] + rest
  expect expand(compress(pixels)) == pixels
}

test "pixels read back when they end just as the codes get wider" {
  for size in 245..270 {
    expect expand(compress(noise(size, 256))) == noise(size, 256)
  }
}

test "pixels read back when the table fills many times" {
  pixels = noise(60_000, each(3, 256))
  expect expand(compress(pixels)) == pixels
}

expect compress(List.filled(100_000, u8(7))).size < 600
