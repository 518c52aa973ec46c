// Why wrapping can't give two batches one seed.
part of seeds

proof fn scaling_keeps_apart(a: Int, b: Int) {
  require Int.min_value() <= a <= Int.max_value(), Int.min_value() <= b <= Int.max_value()

  claim if a != b { a *% squares_across != b *% squares_across }

  prove a *% squares_across == a * squares_across - wraps(a) * (1 << 64)
  prove b *% squares_across == b * squares_across - wraps(b) * (1 << 64)

  // 4001 times the first number is one more than 2^64 times the second.
  spec times = (wraps(a) - wraps(b)) * -8_511_044_628_859_743_135 - (a - b) * -1846
  only_zero_wraps_to_zero(a - b, times)
}

spec fn wraps(n: Int) -> Int { (n * squares_across + (1 << 63)).floor_div(1 << 64) }

proof fn only_zero_wraps_to_zero(n: Int, times: Int) {
  claim if n.abs() < 1 << 64 and n == times * (1 << 64) { n == 0 }
}
