// What the scripts build their large maps and logs from. These numbers are in centimeters.

import tripcoder { Fix, Point, Segment }

pub fn point(x: Int, y: Int) -> Point { Point { x: i32(x), y: i32(y) } }

pub fn logged(positions: [Point], interval: Duration = 1s) -> List<Fix> {
  List.filled_by(positions.size, index => Fix {
    time: Moment.epoch() + interval * index,
    position: positions[index],
  })
}

// Joins each of this many nodes to the next.
pub fn links(count: Size) -> List<Segment> {
  List.filled_by(count - 1, index => Segment { from: u32(index), to: u32(index + 1) })
}
