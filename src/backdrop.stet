// The part of a picture that doesn't move, packed. Copying a whole frame would read as much memory
// as it writes, and the two don't fit in a core's cache together.

// A chunk is a cache line of pixels, in a frame's own order. It may run on into the next row.
const chunk_size = 16
type Chunk = [u32; chunk_size]

// Chunks are unpacked a group at a time, so the last group may be padded.
const group_size = 4
pub const group_pixels = group_size * chunk_size

// Each different chunk is stored once, and the groups say which goes where.
pub type Backdrop { chunks: List<Chunk> = [], groups: List<[u32; group_size]> = [] }

// How many pixels there are, with the padding.
pub fn Backdrop.size(self) -> Int { @groups.size * group_pixels }

// Unpacks the pixels that follow those that are there, until there are at least `size`.
pub inline fn Backdrop.unpack(self, size: Int, edit pixels: List<u32>) {
  for group in @groups[pixels.size / group_pixels..size.ceil_div(group_pixels)] {
    var unpacked = [u32(0); group_pixels]
    for part in 0..group_size {
      chunk = @chunks[Int(group[part])]
      for at in 0..chunk_size { unpacked[part * chunk_size + at] = chunk[at] }
    }

    pixels.extend(unpacked)
  }
}

// Makes a Backdrop from pixels that come a few rows at a time.
pub type Packer { packed: Backdrop = Backdrop {}, positions: Map<Chunk, u32> = Map() }

pub fn Packer.new() -> Packer { Packer {} }

// Only the last call may pass part of a group.
pub fn Packer.add(edit self, pixels: [u32]) {
  for part in pixels.chunks(group_pixels) {
    var group = [u32(0); group_size]
    for at, some_pixels in part.chunks(chunk_size) {
      var chunk = [u32(0); chunk_size]
      chunk[..some_pixels.size].copy_from(some_pixels)
      group[at] = @positions.get_or_insert(chunk, u32(@positions.size))
    }

    @packed.groups.push(group)
  }
}

pub fn Packer.finish(take self) -> Backdrop {
  Backdrop { chunks: @positions.keys(), groups: take @packed.groups }
}
