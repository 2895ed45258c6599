// The words that errors are shown in.

import ../tripcoder { Fix, RoadMap, Segment, decode, encode, join }
import ./helpers/logs { left_turn, second }
import ./helpers/maps { junction, junction_nodes }
import ./helpers/trips { three_parts }

test "an upload that has lost its last byte is shown as damaged" {
  (map, upload) = (junction(), encode(junction(), left_turn(), [], 1500))
  expect decode(map, upload[..upload.size - 1]) fails e
    and "{e}" == "the trip is damaged or incomplete"
}

test "a part that's decoded is shown as an unknown version" {
  (map, sent) = (junction(), three_parts())
  expect decode(map, sent[0]) fails e
    and "{e}" == "the trip is in version 129 of the format, which is unknown"
}

test "a whole upload that's joined is shown with its place in the list" {
  (map, arrived) = (junction(), [three_parts()[0], encode(junction(), left_turn(), [], 1500)])
  expect join(map, arrived) fails e
    and "{e}" == "can't join item 1 of the list: it's a whole upload, and not a part"
}

test "two fixes that have one time are shown by the later one's index" {
  (map, fixes) = (junction(), left_turn()[..2].map(fix => Fix { ..fix, time: second(0) }))
  expect encode(map, fixes, [], 1500) fails e
    and "{e}" == "fix 1 isn't later than the one before it"
}

test "a segment that ends at no node is shown by its index" {
  expect RoadMap(junction_nodes, [Segment { from: 0, to: 4 }]) fails e
    and "{e}" == "segment 0 ends at a node that the map doesn't have"
}
