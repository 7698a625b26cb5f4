// Just enough of PNG to show some frames. It doesn't compress.
import crc
import dials { Frame }

pub fn side_by_side(frames: [Frame]) -> Frame {
  require frames.size > 0, frames.all(frame => frame.height == frames[0].height)

  var pixels = List<u32>()
  for row in 0..frames[0].height {
    for frame in frames {
      pixels.extend(frame.pixels[row * frame.width..(row + 1) * frame.width])
    }
  }

  Frame { width: frames.sum(frame => frame.width), height: frames[0].height, pixels }
}

pub fn png(frame: Frame) -> List<u8> {
  var header = List<u8>()
  header.put_be32(u32(frame.width))
  header.put_be32(u32(frame.height))
  header.extend([8, 2, 0, 0, 0])  // Eight bits each of red, green and blue.

  var file: List<u8> = [0x89, 'P', 'N', 'G', '\r', '\n', 0x1a, '\n']
  add_chunk(edit file, "IHDR", header)
  add_chunk(edit file, "IDAT", stored_rows(frame))
  add_chunk(edit file, "IEND", [])
  file
}

fn add_chunk(edit file: List<u8>, kind: Str, body: [u8]) {
  file.put_be32(u32(body.size))
  file.extend(kind)
  file.extend(body)
  file.put_be32(crc.crc32(crc.crc32(0, kind), body))
}

// A zlib stream that has each row as a stored block.
fn stored_rows(frame: Frame) -> List<u8> {
  var stream: List<u8> = [0x78, 0x01], low = 1, high = 0
  bytes = frame.rgb_bytes()
  row_size = 3 * frame.width
  for row in 0..frame.height {
    line = concat([[u8(0)], bytes[row * row_size..(row + 1) * row_size]])  // 0 means no filter.
    stream.push(u8(row == frame.height - 1))
    stream.put_le16(u16(line.size))
    stream.put_le16(~u16(line.size))
    stream.extend(line)
    for byte in line {
      low = (low + byte) % 65_521
      high = (high + low) % 65_521
    }
  }

  stream.put_be32(u32(high * 65_536 + low))
  stream
}
