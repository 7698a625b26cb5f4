// The part of a picture that doesn't move, packed. Copying a whole frame would read as much memory
// as it writes, and the two don't fit in a core's cache together.
import masks

// A chunk is a cache line of pixels, in a frame's own order. It may run on into the next row.
const chunk_size = 16
type Chunk = [u32; chunk_size]

// Chunks are unpacked a group at a time, so the last group may be padded.
const group_size = 4
pub const group_pixels = group_size * chunk_size

// A chunk that comes again is seldom stored again, and the groups say which goes where.
pub type Backdrop { chunks: List<Chunk> = [], groups: List<[u32; group_size]> = [] }
  claim every group in @groups {
    every part in 0..group_size { group[part] < @chunks.size }
  }

// How many pixels there are, with the padding.
pub fn Backdrop.size(self) -> Int { @groups.size * group_pixels }

// The pixel that's packed at a position.
pub spec fn Backdrop.pixel(self, at: Int) -> u32 {
  group = @groups.get(at / group_pixels) else return 0
  chunk = @chunks.get(group[at.floor_mod(group_pixels) / chunk_size]) else return 0
  chunk[at.floor_mod(chunk_size)]
}

// Unpacks the pixels that follow those that are there, until there are at least `size`.
pub inline fn Backdrop.unpack(self, size: Int, edit pixels: List<u32>) {
  proved require pixels.size % group_pixels == 0, pixels.size - group_pixels < size <= @size()
  proved require size >= 0
  claim never panics
  claim pixels.size == size.round_up(group_pixels)
  claim every at in 0..pixels.size {
    pixels[at] == if at < old pixels.size { (old pixels)[at] } else { @pixel(at) }
  }

  for group in @groups[pixels.size / group_pixels..size.ceil_div(group_pixels)] {
    pixels.extend(@unpacked(group))
  }
}

inline fn Backdrop.unpacked(self, group: [u32; group_size]) -> [u32; group_pixels] {
  proved require every part in 0..group_size { group[part] < @chunks.size }
  claim never panics
  claim every at in 0..group_pixels {
    result[at] == @chunks[group[at / chunk_size]][at % chunk_size]
  }

  var unpacked = [u32(0); group_pixels]
  for part in 0..group_size {
    chunk = @chunks[Int(group[part])]
    for at in 0..chunk_size { unpacked[part * chunk_size + at] = chunk[at] }
  }

  unpacked
}

// Makes a Backdrop from pixels that come a few rows at a time. `recent` has the position of the
// last chunk with each hash, so a collision only costs a second copy of a chunk.
pub type Packer { pub readonly packed: Backdrop, recent: List<u32>, hash_bits: HashBits }
  claim @recent.size == 1 << @hash_bits
  claim every position in @recent { position < @packed.chunks.size }
  claim @packed.chunks.size <= 1 + group_size * @packed.groups.size

// The largest screen has far fewer pixels than this, so a chunk's position fits in a u32.
const max_size = 1 << 30

type HashBits = Int where 0 <= it <= 13

// It's told how many pixels there will be. The first chunk is black.
pub fn Packer.new(size: Size) -> Packer {
  claim never panics
  claim result.packed.size() == 0

  var packed = Backdrop { chunks: [[0; chunk_size]] }
  packed.groups.reserve_exact(size.ceil_div(group_pixels))

  // Growing would leave holes in the heap. The room that's left when this shrinks will fit a frame.
  most_chunks = size.round_up(group_pixels) / chunk_size
  packed.chunks.reserve_exact(most_chunks)
  hash_bits = min(13, u64(most_chunks).bit_width())
  Packer { packed, recent: List.filled(1 << hash_bits, u32(0)), hash_bits }
}

// Only the last call may pass part of a group.
pub simd fn Packer.add(edit self, pixels: [u32]) {
  spec before = old @packed

  proved require @packed.size() + pixels.size <= max_size
  claim never panics
  claim @packed.size() == before.size() + pixels.size.round_up(group_pixels)
  claim @packed.extends(before, pixels)

  whole = pixels.size / group_pixels * group_pixels
  for group in 0..pixels.size / group_pixels {
    invariant @packed.size() == before.size() + group * group_pixels
    invariant @packed.extends(before, pixels[..group * group_pixels])

    @add_group(pixels[group * group_pixels..(group + 1) * group_pixels])
  }

  if whole == pixels.size { return }

  var padded = [u32(0); group_pixels]
  padded[..pixels.size - whole].copy_from(pixels[whole..])
  @add_group(padded)
}

// Says that a backdrop has all of another's pixels, and then these.
pub spec fn Backdrop.extends(self, before: Backdrop, pixels: [u32]) -> Bool {
  every at in 0..before.size() + pixels.size {
    @pixel(at) == if at < before.size() { before.pixel(at) } else { pixels[at - before.size()] }
  }
}

inline fn Packer.add_group(edit self, pixels: [u32]) {
  require pixels.size == group_pixels
  proved require @packed.size() <= max_size
  claim never panics
  claim @packed.size() == (old @packed).size() + group_pixels
  claim @packed.extends(old @packed, pixels)

  var group = [u32(0); group_size]
  for part in 0..group_size {
    chunk = pixels[part * chunk_size..(part + 1) * chunk_size]
    edit position = @recent[Int(hash(chunk)) >> (32 - @hash_bits)]
    if not is_same(@packed.chunks[position], chunk) {
      position = u32(@packed.chunks.size)
      var stored = [u32(0); chunk_size]
      stored.copy_from(chunk)
      @packed.chunks.push(stored)
    }

    group[part] = position
  }

  @packed.groups.push(group)
}

inline fn is_same(known: Chunk, chunk: [u32]) -> Bool {
  require chunk.size == chunk_size
  claim if result {
    every at in 0..chunk_size { known[at] == chunk[at] }
  }

  masks.bitmask_x16(at => known[at] != chunk[at]) == 0
}

// The multipliers are arbitrary odd numbers.
const multipliers: Chunk = [
  0x9e3779b1, 0x85ebca77, 0xc2b2ae3d, 0x27d4eb2f, 0x165667b1, 0xd3a2646d, 0xfd7046c5, 0xb55a4f09,
  0x7feb352d, 0x846ca68b, 0x2c1b3c6d, 0x297a2d39, 0xed5ad4bb, 0xac4c1b51, 0x31848bab, 0x9e485565,
]

inline fn hash(chunk: [u32]) -> u32 {
  require chunk.size == chunk_size

  var sum: u32 = 0
  for at in 0..chunk_size { sum = sum +% chunk[at] *% multipliers[at] }
  sum
}

pub fn Packer.finish(take self) -> Backdrop {
  claim identical(result, @packed)

  var packed = take @packed
  packed.chunks.shrink_to_fit()
  packed
}
