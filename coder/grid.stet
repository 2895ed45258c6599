// Finds the lines near a point. The plane is cut into square cells, which are hashed into buckets,
// so that the empty country between roads takes no memory.

import ./geometry { Line, Point, Tolerance }
import ./groups { Groups }

// In centimeters. The matcher's searches are no wider than this, so each reads only a few cells.
const smallest_cell = 1 << 15

pub type Grid { pub readonly line_count: Size, layout: Layout, buckets: Groups<u32> }
  claim @buckets.count() == 1 << @layout.bucket_bits
  claim every bucket in 0..@buckets.count() {
    every index in @buckets.get(bucket) { index < @line_count }
  }

type Bits = Int where 1 <= it <= 32
type Layout { cell_bits: Bits, bucket_bits: Bits }

pub fn Grid.new(lines: [Line]) -> Grid {
  // With cells at least as wide as the mean line, there are only a few entries for each line.
  mean_length = lines.sum(line => Int(line.length)) / max(lines.size, 1)
  layout = Layout {
    cell_bits: (max(mean_length, smallest_cell) - 1).bit_width(),
    bucket_bits: max(lines.size.bit_width(), 1),
  }

  var entries = List<(u32, u32)>()
  for index, line in lines {
    invariant every entry in entries { entry.0 < 1 << layout.bucket_bits and entry.1 < lines.size }

    // A long diagonal is entered piece by piece, since its bounding box is nearly all empty.
    pieces = Int(line.length).ceil_div(1 << layout.cell_bits)
    for piece in 0..pieces {
      start = line.start.toward(line.end, piece, pieces)
      end = line.start.toward(line.end, piece + 1, pieces)
      layout.each_bucket(start, end, 1, bucket => entries.push((bucket, u32(index))))
    }
  }

  Grid { line_count: lines.size, layout, buckets: Groups.new(1 << layout.bucket_bits, entries) }
}

// Visits the index of every line that's within `radius` of `center`. It also visits others, and
// may repeat some.
pub inline fn Grid.each_near(self, center: Point, radius: Tolerance, visit: fn(u32)) {
  @layout.each_bucket(center, center, radius, bucket => {
    for index in @buckets.get(bucket) { visit(index) }
  })
}

// Visits the cells within `margin` of the box that has these two corners.
inline fn Layout.each_bucket(self, corner: Point, opposite: Point, margin: Int, visit: fn(u32)) {
  (left, right) = (Int(min(corner.x, opposite.x)) - margin, Int(max(corner.x, opposite.x)) + margin)
  (bottom, top) = (Int(min(corner.y, opposite.y)) - margin, Int(max(corner.y, opposite.y)) + margin)
  for column in (left >> @cell_bits)..=(right >> @cell_bits) {
    for row in (bottom >> @cell_bits)..=(top >> @cell_bits) {
      visit(@bucket_of(u64.wrap((column << 32) + row)))
    }
  }
}

fn Layout.bucket_of(self, cell: u64) -> u32 {
  claim result < 1 << @bucket_bits

  u32((cell *% 0x9E37_79B9_7F4A_7C15) >> (64 - @bucket_bits))
}
