// Why the times' greatest common divisor keeps each of them exact.

part of timeline

spec fn divides(divisor: Int, number: Int) -> Bool {
  if divisor == 0 { number == 0 } else { number % divisor == 0 }
}

proof fn divides_by_way_of(small: Int, middle: Int, large: Int) {
  require small >= 0, middle >= 0, divides(small, middle), divides(middle, large)
  claim divides(small, large)
}

proof fn same_phase(a: Int, b: Int, tick: Int) {
  require tick > 0
  claim (phase(a, tick) == phase(b, tick)) == ((a - b) % tick == 0)
}
