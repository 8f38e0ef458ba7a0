fn scaled(sent: Int, sum: Int, samples: Int) -> Int { Scale { sent, samples }.parts_in_month(sum) }

test scaled {
  500, 4, 3                            => 667
  500, 5, 3                            => 833
  3, 3, 2                              => 5
  1, 5, 2                              => 3
  0, 2, 1                              => 0
  1_000_000_000, 20_000_000_001, 2_000 => 10_000_000_000_500_000
}
