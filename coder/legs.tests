import ./fitting { fit_trip }
import ./log { Fix }
import ../tests/helpers/logs { farm_visit }
import ../tests/helpers/maps { village }

fn expect_round_trip(fixes: [Fix], tolerance: Tolerance) {
  map = village()
  legs = fit_trip(map, fixes, [], tolerance).legs
  var out = Writer()
  write_legs(edit out, map, legs, tolerance)
  bytes = out.finish()

  var input = Reader(bytes)
  expect read_legs(edit input, map, tolerance, legs.sum(leg => leg.segment_count())) == legs
  expect input.finish() succeeds
}

test "the legs of a farm visit read back the same" (seed: Int, tolerance: u16) {
  expect_round_trip(farm_visit(seed), tolerance)
}

test "legs at any times and places read back the same" (unsorted: List<Fix>, tolerance: Tolerance) {
  var fixes = unsorted.sorted_by(fix => fix.time)
  fixes.dedup_by(fix => fix.time)
  expect_round_trip(fixes, tolerance)
}
