// Divides a calibration frame's seconds among proposals, by the largest remainder method.
import maps

// The science seconds of each proposal that a frame served, by proposal id.
pub type Served = Map<Text, PositiveSeconds>
pub type PositiveSeconds = Int where it > 0

// A proposal's exact share: whole seconds, and a remainder out of all the science that was served.
data Portion { id: Text, seconds: Int, remainder: Int }

// Returns the seconds that each proposal pays of a frame that lasted `duration` seconds.
pub fn apportion(duration: Size, served: Served) -> Map<Text, Int> {
  require not served.is_empty()
  spec whole = served.values().sum()

  // The charges add up to the duration.
  claim maps.sum(result, share => share) == duration

  // Just the proposals that were served have a share.
  claim every id: Text { result.has(id) == served.has(id) }

  // Each share is less than a second from duration * science / whole.
  claim every id, science in served { -whole < result[id] * whole - duration * science < whole }

  // A share is never rounded up while one with a better right to the second is rounded down.
  claim every a, science_a in served {
    every b, science_b in served {
      if result[a] * whole > duration * science_a and result[b] * whole <= duration * science_b {
        duration * science_a % whole > duration * science_b % whole
          or (duration * science_a % whole == duration * science_b % whole and a < b)
      }
    }
  }

  total = served.values().sum()
  ranked = rank(exact_portions(duration, served, total))
  leftover = duration - ranked.sum(portion => portion.seconds)
  proof leftover_goes_to_remainders(ranked, total, leftover)
  round_up_first(ranked, leftover)
}

fn exact_portions(duration: Size, served: Served, total: PositiveSeconds) -> List<Portion> {
  claim result.all_distinct(portion => portion.id)
  claim every id, _ in served {
    any portion in result { portion.id == id }
  }

  claim every portion in result {
    served.get(portion.id) is some(science)
      and portion.seconds * total + portion.remainder == duration * science
      and portion.remainder == duration * science % total
      and 0 <= portion.remainder < total
  }

  claim result.sum(portion => portion.seconds) * total + result.sum(portion => portion.remainder)
    == duration * served.values().sum()

  served.entry_list().map(entry => Portion {
    id: entry.key,
    seconds: duration * entry.value / total,
    remainder: duration * entry.value % total,
  })
}

// Puts the largest remainder first, and breaks a tie by the lower id.
fn rank(portions: [Portion]) -> List<Portion> {
  claim is_permutation(result, portions)
  claim every i in 0..result.size {
    every j in i + 1..result.size {
      result[i].remainder > result[j].remainder
        or (result[i].remainder == result[j].remainder and result[i].id <= result[j].id)
    }
  }

  portions.sorted_by(portion => (-portion.remainder, portion.id[..]))
}

// Gives each proposal its whole seconds, and one more to each of the first `leftover`.
fn round_up_first(ranked: [Portion], leftover: Int) -> Map<Text, Int> {
  proved require ranked.all_distinct(portion => portion.id), 0 <= leftover <= ranked.size
  claim maps.sum(result, share => share) == ranked.sum(portion => portion.seconds) + leftover
  claim every id, _ in result {
    any portion in ranked { portion.id == id }
  }

  claim every i, portion in ranked {
    result.get(portion.id) == portion.seconds + if i < leftover { 1 } else { 0 }
  }

  var shares = Map<Text, Int>()
  for at, portion in ranked {
    invariant maps.sum(shares, share => share)
      == ranked[..at].sum(done => done.seconds) + min(at, leftover)
    invariant every id, _ in shares {
      any i in 0..at { ranked[i].id == id }
    }

    invariant every i in 0..at {
      shares.get(ranked[i].id) == ranked[i].seconds + if i < leftover { 1 } else { 0 }
    }

    shares[portion.id] = portion.seconds + if at < leftover { 1 } else { 0 }
  }

  shares
}

// Each remainder is under a second, so there are at least as many of them as leftover seconds, and
// a share that's already exact is never rounded up.
proof fn leftover_goes_to_remainders(ranked: [Portion], total: Int, leftover: Int) {
  require total > 0, every portion in ranked { 0 <= portion.remainder < total }
  require every i in 0..ranked.size {
    every j in i + 1..ranked.size { ranked[i].remainder >= ranked[j].remainder }
  }

  require ranked.sum(portion => portion.remainder) == leftover * total
  claim 0 <= leftover <= ranked.size
  claim every i in 0..leftover { ranked[i].remainder > 0 }

  sum_bounds(ranked, portion => portion.remainder, 0, total)
  if leftover > 0 and ranked[leftover - 1].remainder == 0 {
    sum_bounds(ranked[..leftover - 1], portion => portion.remainder, 0, total)
    sum_bounds(ranked[leftover - 1..], portion => portion.remainder, 0, 0)
    sum_join(ranked[..leftover - 1], ranked[leftover - 1..], portion => portion.remainder)
  }
}
