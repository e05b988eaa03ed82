// Sorts stars along a Z-order curve, so that the stars of any cell of an octree end up together.
//
// A star's key is its place on a grid. Each octal digit of it says which eighth of a cell the star
// is in, from the largest cell down.

import sorted/numbers
import ./star { Bounds, Star, Vector }

// Three coordinates of this many bits fit in 63.
const grid_bits = 21

// It keeps its lists from one sort to the next.
pub type Order {
  // Each entry is a star's index, below as many of its key's top bits as there's room for.
  entries: List<u64> = [],
  index_mask: u64 = 0,

  // For each star in the order but the last, the level of the smallest cell that holds both it and
  // the next. That's the number of digits from the first in which their keys differ, or else 0.
  pub readonly levels: List<u8> = [],
}

pub fn Order.new() -> Order { Order {} }

// Returns the index of the star that has `position` others before it.
pub inline fn Order.index_at(self, position: Size) -> Size {
  Size(@entries[position] & @index_mask)
}

// Stars with the same key keep the order that they're in.
pub fn Order.sort(edit self, stars: [Star], bounds: Bounds) {
  require not stars.is_empty()

  extent = bounds.high.minus(bounds.low)
  scale = F32(1 << grid_bits) / max(extent.x, max(extent.y, extent.z))
  grid = Grid { origin: bounds.low, scale }
  @index_mask = (u64(1) << u64(stars.size).bit_width()) - 1
  @entries.truncate(stars.size)
  @entries.grow_to(stars.size, 0)
  @levels.truncate(stars.size - 1)
  @levels.grow_to(stars.size - 1, 0)

  grid.fill_entries(stars, @index_mask, edit @entries)
  numbers.sort_u64s(edit @entries)
  fill_levels(@entries, @index_mask, edit @levels)

  // The few stars whose entries tie have to be put in order by their whole keys.
  var start: Size = 0
  while @levels[start..].find(0) is some(offset) {
    start += offset
    ties = @levels[start..].find_where(level => level != 0) else @levels.size - start
    @break_ties(stars, grid, start, start + ties + 1)
    start += ties
  }
}

fn Order.break_ties(edit self, stars: [Star], grid: Grid, start: Size, end: Size) {
  mask = @index_mask
  edit tied = @entries[start..end]
  tied.sort_by_int(entry => Int(grid.key_of(stars[Int(entry & mask)].position)))
  for at in start..end - 1 {
    key = grid.key_of(stars[@index_at(at)].position)
    @levels[at] = level_of(key ^ grid.key_of(stars[@index_at(at + 1)].position))
  }
}

simd fn fill_levels(entries: [u64], index_mask: u64, edit levels: [u8]) {
  require levels.size == entries.size - 1

  for at in 0..levels.size {
    levels[at] = level_of(((entries[at] ^ entries[at + 1]) & ~index_mask) >> 1)
  }
}

inline fn level_of(differing_bits: u64) -> u8 { u8((differing_bits.bit_width() + 2) / 3) }

data Grid { origin: Vector, scale: F32 }

simd fn Grid.fill_entries(self, stars: [Star], index_mask: u64, edit entries: [u64]) {
  require entries.size == stars.size

  whole = stars.size / 16 * 16
  for at in 0..whole by 16 {
    var x = [F32(0); 16], y = [F32(0); 16], z = [F32(0); 16], keys = [u64(0); 16]
    for lane in 0..16 {
      position = stars[at + lane].position
      (x[lane], y[lane], z[lane]) = (position.x, position.y, position.z)
    }

    for lane in 0..16 {
      keys[lane] = @key_of(Vector { x: x[lane], y: y[lane], z: z[lane] })
    }

    for lane in 0..16 {
      entries[at + lane] = entry_of(keys[lane], at + lane, index_mask)
    }
  }

  for at in whole..stars.size {
    entries[at] = entry_of(@key_of(stars[at].position), at, index_mask)
  }
}

inline fn entry_of(key: u64, index: Size, index_mask: u64) -> u64 {
  ((key <<% 1) & ~index_mask) | u64(index)
}

inline fn Grid.key_of(self, position: Vector) -> u64 {
  on_grid = position.minus(@origin).times(@scale)
  spread(on_grid.x) | (spread(on_grid.y) <<% 1) | (spread(on_grid.z) <<% 2)
}

// Rounds a coordinate down to the grid, and puts two zero bits between each of its bits. The clamp
// is for the stars on the grid's far edge.
inline fn spread(coordinate: F32) -> u64 {
  var bits = u64(coordinate.to_int_clamped(0, (1 << grid_bits) - 1))
  bits = (bits | (bits <<% 32)) & 0x001f_0000_0000_ffff
  bits = (bits | (bits <<% 16)) & 0x001f_0000_ff00_00ff
  bits = (bits | (bits <<% 8)) & 0x100f_00f0_0f00_f00f
  bits = (bits | (bits <<% 4)) & 0x10c3_0c30_c30c_30c3
  (bits | (bits <<% 2)) & 0x1249_2492_4924_9249
}
