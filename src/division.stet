// Divides an ingredient or a preparation among the steps that use it.
import ./fraction { Fraction, Positive }
import ./ratio { Ratio, total }

// Something that's been cut into `whole` equal pieces, with how many of them each taker gets.
pub type Division { pub readonly whole: Positive, pub readonly parts: List<Int> }
  // Nothing is left over, and nothing is used twice.
  claim @parts.sum() == @whole

pub type Mismatch =
  | too_much             // The shares come to more than there is.
  | left_over(Fraction)  // This share isn't used.
  | no_rest              // The other shares leave nothing for the one that takes the rest.
  | two_rests
  | too_fine  // The common denominator needs more than 64 bits.

// Each item of `asked` is a share of the whole, or none for whatever the others leave.
pub fn divide(asked: [Fraction?]) -> Division {
  claim if succeeds { result.parts.size == asked.size }
  claim if succeeds {
    every at in 0..asked.size { is_granted(asked[at], result.parts[at], result.whole) }
  }

  if asked.count(share => share is none) > 1 { fail Mismatch.two_rests }
  whole = common_denominator(asked)
  var parts = List<Int>(), left: Int = whole
  for at, wanted in asked {
    invariant parts.size == at and left >= 0 and parts.sum() + left == whole
    invariant every done in 0..at { is_granted(asked[done], parts[done], whole) }

    count = if wanted is some(share) { pieces_in(share, whole) } else { 0 }
    if count > left { fail Mismatch.too_much }
    left -= count
    parts.push(count)
  }

  if asked.find_where(share => share is none) is some(rest) {
    if left == 0 { fail Mismatch.no_rest }
    parts[rest] += left
  } else if left > 0 {
    fail Mismatch.left_over(Fraction(left, whole))
  }

  Division { whole, parts }
}

spec fn is_granted(wanted: Fraction?, part: Int, whole: Int) -> Bool {
  if wanted is some(share) { part * share.bottom == share.top * whole } else { true }
}

pub fn Division.share(self, taker: Int) -> Fraction {
  require 0 <= taker < @parts.size
  claim result.top * @whole == @parts[taker] * result.bottom

  Fraction(@parts[taker], @whole)
}

pub fn Division.shares(self) -> List<Fraction> {
  claim result.size == @parts.size
  claim every at, share in result {
    share.value().equals(Ratio { top: @parts[at], bottom: @whole })
  }

  claim total(result.map(share => share.value())).is_one()

  shares = List.filled_by(@parts.size, taker => @share(taker))
  proof ratio.total_of_pieces(shares.map(share => share.value()), @parts, @whole)
  shares
}

fn common_denominator(asked: [Fraction?]) -> Positive {
  var whole: Positive = 1
  for wanted in asked {
    share = wanted else continue
    whole = whole.checked_mul(share.bottom / whole.gcd(share.bottom)) else fail Mismatch.too_fine
  }

  whole
}

fn pieces_in(share: Fraction, whole: Positive) -> Positive {
  require whole % share.bottom == 0
  claim if succeeds { result * share.bottom == share.top * whole }

  if share.top > share.bottom { fail Mismatch.too_much }
  whole / share.bottom * share.top
}
