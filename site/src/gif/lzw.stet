// GIF's compression, for pixels of eight bits.
const clear_code = 256
const end_code = 257
const first_free_code = 258
const code_limit = 4096

// Codes are packed from the low bit up.
type Bits { bytes: List<u8> = [], pending: Int = 0, pending_count: Int = 0 }

fn Bits.put(edit self, code: Int, width: Int) {
  @pending |= code << @pending_count
  @pending_count += width
  while @pending_count >= 8 {
    @bytes.push(u8.wrap(@pending))
    @pending >>= 8
    @pending_count -= 8
  }
}

// The bits that it takes to write every code below `count`.
fn width_for(count: Int) -> Int {
  if count <= 512 { 9 } else if count <= 1024 { 10 } else if count <= 2048 { 11 } else { 12 }
}

pub fn compress(pixels: [u8]) -> List<u8> {
  require pixels.size > 0

  // A code and a pixel make a key, under which is the code for the two together, or else 0.
  var longer = List.filled(code_limit * 256, u16(0)), keys = List<Int>()
  var bits = Bits {}, run = Int(pixels[0])
  bits.put(clear_code, 9)
  for pixel in pixels[1..] {
    key = run * 256 + pixel
    if longer[key] != 0 {
      run = longer[key]
      continue
    }

    next_code = first_free_code + keys.size
    bits.put(run, width_for(next_code))
    run = pixel
    if next_code < code_limit {
      longer[key] = u16(next_code)
      keys.push(key)
    } else {
      bits.put(clear_code, 12)
      for used in keys { longer[used] = 0 }

      keys.clear()
    }
  }

  // A reader takes the last run to have made a code too. Seven more bits fill the last byte.
  bits.put(run, width_for(first_free_code + keys.size))
  bits.put(end_code, width_for(first_free_code + keys.size + 1))
  bits.put(0, 7)
  bits.bytes
}
