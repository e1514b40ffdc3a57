// Exact amounts of credit. Credit is only ever halved and added, so each amount is a whole number
// over a power of two. The number can be of any size, so a share never gets too small to divide.
import big { Nat, power }

part proofs/credit

must only panic explicitly

// The amount `numerator / 2^halvings`, in lowest terms.
pub type Credit { numerator: Nat, halvings: Size }
  claim @halvings == 0 or @numerator.value() % 2 == 1

pub Credit is Equal

// Claims measure credit in grains. A grain is one unit halved as often as a Size can count, so
// every amount is a whole number of grains, and adding amounts is adding whole numbers.
spec fn grains_in(halvings: Int) -> Int {
  opaque

  claim result > 0

  power(2, Size.largest() - halvings)
}

// The number of grains in one whole unit.
pub spec fn unit() -> Int {
  claim result > 0

  grains_in(0)
}

pub spec fn Credit.grains(self) -> Int {
  opaque

  claim result >= 0

  @numerator.value() * grains_in(@halvings)
}

pub fn Credit.zero() -> Credit {
  claim result.grains() == 0

  Credit { numerator: Nat.zero(), halvings: 0 }
}

pub fn Credit.whole() -> Credit {
  claim result.grains() == unit()

  Credit { numerator: Nat.from_u64(1), halvings: 0 }
}

fn in_lowest_terms(numerator: Nat, halvings: Size) -> Credit {
  claim result.grains() == numerator.value() * grains_in(halvings)

  var twos: Size = 0
  while twos < halvings and not numerator.has_bit(twos) {
    invariant numerator.value() / power(2, twos) * power(2, twos) == numerator.value()

    twos += 1
  }

  proof same_grains(numerator.value() / power(2, twos), halvings - twos, halvings)
  Credit { numerator: numerator.shr(twos), halvings: halvings - twos }
}

// The numerator that this amount has over `2^halvings`.
fn Credit.numerator_over(self, halvings: Size) -> Nat {
  require halvings >= @halvings
  claim result.value() * grains_in(halvings) == @grains()

  proof same_grains(@numerator.value(), @halvings, halvings)
  @numerator.shl(halvings - @halvings)
}

pub fn Credit.plus(self, other: Credit) -> Credit {
  claim result.grains() == @grains() + other.grains()

  halvings = max(@halvings, other.halvings)
  in_lowest_terms(@numerator_over(halvings).add(other.numerator_over(halvings)), halvings)
}

// Returns none if `other` is the larger amount.
pub fn Credit.minus(self, other: Credit) -> Credit? {
  claim (result is none) == (other.grains() > @grains())
  claim if result is some(rest) { rest.grains() == @grains() - other.grains() }

  halvings = max(@halvings, other.halvings)
  rest = try @numerator_over(halvings).checked_sub(other.numerator_over(halvings))
  in_lowest_terms(rest, halvings)
}

pub fn Credit.half(self) -> Credit {
  claim 2 * result.grains() == @grains()

  halvings = Size.of(@halvings + 1) else panic("no run halves a share 2^56 times")
  proof same_grains(@numerator.value(), @halvings, halvings)
  in_lowest_terms(@numerator, halvings)
}

pub fn Credit.is_zero(self) -> Bool {
  claim result == (@grains() == 0)

  @numerator.is_zero()
}

pub fn Credit.is_whole(self) -> Bool {
  claim result == (@grains() == unit())

  proof same_grains(1, 0, @halvings)
  @halvings == 0 and @numerator.compare(Nat.from_u64(1)) == 0
}

// Divides this amount into `count` pieces, as evenly as halving allows, with the larger ones first.
pub fn Credit.split(self, count: Size) -> List<Credit> {
  require count >= 1
  claim result.size == count
  claim result.sum(piece => piece.grains()) == @grains()
  claim every piece in result { (piece.grains() > 0) == (@grains() > 0) }

  // Find the smallest piece that leaves no more than `count` of its size.
  var large = copy self, large_count = 1
  while large_count * 2 <= count {
    invariant 1 <= large_count <= count and large_count * large.grains() == @grains()

    large = large.half()
    large_count *= 2
  }

  // Halving some of those makes up the number.
  kept_count = 2 * large_count - count
  var pieces = List.filled(kept_count, large)
  small = large.half()
  while pieces.size < count {
    invariant kept_count <= pieces.size <= count
    invariant every piece in pieces {
      piece.grains() == large.grains() or 2 * piece.grains() == large.grains()
    }

    invariant pieces.sum(piece => piece.grains())
      == kept_count * large.grains() + (pieces.size - kept_count) * small.grains()

    pieces.push(small)
  }

  pieces
}

pub Credit is Shown {
  fn text(self) -> Text {
    if @halvings == 0 { return @numerator.decimal() }
    "{@numerator.decimal()}/{Nat.from_u64(1).shl(@halvings).decimal()}"
  }
}
