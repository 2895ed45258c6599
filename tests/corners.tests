// A wait beside a corner doesn't take the tanker off the road.

import ../coder/fixtures { journey, stop }
import ../tripcoder { Stop, decode, encode }
import ./listings { expect_legs }
import ./rounds { junction }

test "a wait just past a turn doesn't split a drive with frequent fixes" {
  path = [(0, 710, 0), (29, 1000, 0), (30, 1000, 10), (120, 1000, 10), (150, 1000, 310)]
  stops: List<Stop> = each([], [stop(17, 30, 120)])
  upload = encode(junction(), journey(path, each(10, 20)), stops, each(1500, 2000))
  expect_legs(decode(junction(), upload).road_legs(), [(0, 150, [0, 2], 600)], give: 40)
}
