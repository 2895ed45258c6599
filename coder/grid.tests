import random
import ../tests/helpers/maps { meters }

fn visited(grid: Grid, center: Point, radius: Tolerance) -> Set<u32> {
  var found = Set<u32>()
  grid.each_near(center, radius, index => { found.add(index) })
  found
}

test "a grid finds each line that a search of them all does" (seed: Int) {
  var rng = random.new(seed), lines = List<Line>()
  for index in 0..60 {
    (x, y) = (rng.below(4000) - 2000, rng.below(4000) - 2000)
    span = if index % 10 == 0 { 4000 } else { 100 }
    lines.push(
      Line(meters(x, y), meters(x + rng.below(2 * span) - span, y + rng.below(2 * span) - span))
    )
  }

  grid = Grid(lines)
  for line in lines {
    center = line.point_at(rng.below(line.length))
    radius = rng.below(10_000)
    found = visited(grid, center, radius)
    for index, other in lines {
      if other.offsets_near(center, radius) is not none { expect found.has(u32(index)) }
    }
  }
}

test "a grid looks at few of the lines that are far away" {
  lines = List.filled_by(10_000, index => {
    (x, y) = (index % 100 * 200, index / 100 * 200)
    Line(meters(x, y), meters(x + 200, y))
  })

  expect visited(Grid(lines), meters(9000, 9000), 1500).size < 40
}

test "an empty grid finds nothing" { expect visited(Grid([]), meters(0, 0), 1500).size == 0 }
