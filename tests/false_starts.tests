// A part can end while the tanker waits, before it's known which way that faces.

import ../coder/fixtures { journey, meters }
import ../tripcoder { join }
import ./listings { expect_legs }
import ./rounds { cut, junction, send }

test "in parts, a wild fix during a wait adds no turns, and hides none" {
  (start, end) = each((900, 100), (100, 900), (900, 900), (100, 100))
  var fixes = journey([(0, start, 0), (40, 500, 0), (120, 500, 0), (160, end, 0)])
  fixes[80].position = meters(540, -40)
  listed =
    join(junction(), send(junction(), cut(fixes, [], [100]))).trip.road_legs_across(junction(), 5s)
  if start == end {
    expect_legs(listed, [(0, 160, [0, 0], 800)], give: 50)
  } else {
    expect_legs(listed, [(0, 160, [0], 800)])
  }
}
