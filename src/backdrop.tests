fn packed(pixels: [u32]) -> Backdrop {
  var packer = Packer(pixels.size)
  for part in pixels.chunks(3 * group_pixels) { packer.add(part) }
  packer.finish()
}

test "any pixels come back as they were, however far each call unpacks" (runs: List<(u32, u8)>) {
  pixels = runs.flat_map(((color, size)) => List.filled(Int(size), color))
  backdrop = packed(pixels)
  var unpacked = List<u32>()
  for size in [0, pixels.size / 3, pixels.size / 3, pixels.size] {
    backdrop.unpack(size, edit unpacked)
    expect unpacked.size >= size
  }

  expect unpacked[..pixels.size] == pixels
}

test "a chunk that comes again isn't stored again" {
  // Beside these two, there's the black one that every backdrop starts with.
  expect packed(List.filled_by(100 * group_pixels, at => u32(at % 32))).chunks.size == 3
}
