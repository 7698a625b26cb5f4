// The part of a picture that doesn't move, packed. Copying a whole frame would read as much memory
// as it writes, and the two don't fit in a core's cache together.
import masks

// A chunk is a cache line of pixels, in a frame's own order. It may run on into the next row.
const chunk_size = 16
type Chunk = [u32; chunk_size]

// Chunks are unpacked a group at a time, so the last group may be padded.
const group_size = 4
pub const group_pixels = group_size * chunk_size

// A chunk that comes again is seldom stored again, and the groups say which goes where.
pub type Backdrop { chunks: List<Chunk> = [], groups: List<[u32; group_size]> = [] }

// How many pixels there are, with the padding.
pub fn Backdrop.size(self) -> Int { @groups.size * group_pixels }

// Unpacks the pixels that follow those that are there, until there are at least `size`.
pub inline fn Backdrop.unpack(self, size: Int, edit pixels: List<u32>) {
  for group in @groups[pixels.size / group_pixels..size.ceil_div(group_pixels)] {
    var unpacked = [u32(0); group_pixels]
    for part in 0..group_size {
      chunk = @chunks[Int(group[part])]
      for at in 0..chunk_size { unpacked[part * chunk_size + at] = chunk[at] }
    }

    pixels.extend(unpacked)
  }
}

// Makes a Backdrop from pixels that come a few rows at a time. `recent` has the position of the
// last chunk with each hash, so a collision only costs a second copy of a chunk.
pub type Packer { packed: Backdrop, recent: List<u32>, hash_bits: HashBits }

type HashBits = Int where 0 <= it <= 13

// It's told how many pixels there will be. The first chunk is black.
pub fn Packer.new(size: Size) -> Packer {
  var packed = Backdrop { chunks: [[0; chunk_size]] }
  packed.groups.reserve_exact(size.ceil_div(group_pixels))

  // Growing would leave holes in the heap. The room that's left when this shrinks will fit a frame.
  most_chunks = size.round_up(group_pixels) / chunk_size
  packed.chunks.reserve_exact(most_chunks)
  hash_bits = min(13, u64(most_chunks).bit_width())
  Packer { packed, recent: List.filled(1 << hash_bits, u32(0)), hash_bits }
}

// Only the last call may pass part of a group.
pub simd fn Packer.add(edit self, pixels: [u32]) {
  whole = pixels.size / group_pixels * group_pixels
  for start in 0..whole by group_pixels { @add_group(pixels[start..start + group_pixels]) }
  if whole == pixels.size { return }

  var padded = [u32(0); group_pixels]
  padded[..pixels.size - whole].copy_from(pixels[whole..])
  @add_group(padded)
}

inline fn Packer.add_group(edit self, pixels: [u32]) {
  require pixels.size == group_pixels

  var group = [u32(0); group_size]
  for part in 0..group_size {
    chunk = pixels[part * chunk_size..(part + 1) * chunk_size]
    edit position = @recent[Int(hash(chunk)) >> (32 - @hash_bits)]
    known = @packed.chunks[position]
    if masks.bitmask_x16(at => known[at] != chunk[at]) != 0 {
      position = u32(@packed.chunks.size)
      var stored = [u32(0); chunk_size]
      stored.copy_from(chunk)
      @packed.chunks.push(stored)
    }

    group[part] = position
  }

  @packed.groups.push(group)
}

// The multipliers are arbitrary odd numbers.
const multipliers: Chunk = [
  0x9e3779b1, 0x85ebca77, 0xc2b2ae3d, 0x27d4eb2f, 0x165667b1, 0xd3a2646d, 0xfd7046c5, 0xb55a4f09,
  0x7feb352d, 0x846ca68b, 0x2c1b3c6d, 0x297a2d39, 0xed5ad4bb, 0xac4c1b51, 0x31848bab, 0x9e485565,
]

inline fn hash(chunk: [u32]) -> u32 {
  require chunk.size == chunk_size

  var sum: u32 = 0
  for at in 0..chunk_size { sum = sum +% chunk[at] *% multipliers[at] }
  sum
}

pub fn Packer.finish(take self) -> Backdrop {
  var packed = take @packed
  packed.chunks.shrink_to_fit()
  packed
}
