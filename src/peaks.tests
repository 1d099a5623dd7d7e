import random

test "it finds what a search of a plain list does" (seed: u64) {
  var rng = random.new(seed), peaks = Peaks.new(), plain = List<Duration>()
  for _ in 0..12 {
    for least in [0s, 1us, 3s, 5s, 6s] {
      expect peaks.has_at_least(least) == plain.any(length => length >= least)
      for from in 0..=plain.size {
        expect peaks.first_at_least(from, least)
          == plain[from..].find_where(length => length >= least).map(i => from + i)
      }
    }

    from = rng.below(plain.size + 1)
    lengths = List.filled_by(rng.below(12), _ => 1s * rng.below(6))
    peaks.set(from, lengths)
    plain = plain[..from] + lengths + plain[min(from + lengths.size, plain.size)..]
  }
}
