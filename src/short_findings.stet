// What it means for the findings to be true of a sensor whose numbers are short.
import ./estimates { Estimates }
import ./evidence { Dip, Excess }
import ./findings { Findings }
import ./numbers { Numbers }
import ./range_cache { KnownRange }
import ./scan { Part, Parts }
import ./short { Short, ShortRange, max_terms }
import ./short_checks { Curves }
import ./verdict { Verdict }

pub spec fn are_short(numbers: Numbers, part: Part) -> Bool {
  every i in 0..part.size { numbers.number(part.first + i) is not none }
}

pub spec fn values(numbers: Numbers, part: Part) -> [Short] {
  opaque

  claim result.size == max(part.size, 0)
  claim every i in 0..part.size {
    result[i] == (numbers.number(part.first + i) else Short { digits: 0, exponent: 0 })
  }

  range_list(0, part.size)
    .map(i => numbers.number(part.first + i) else Short { digits: 0, exponent: 0 })
}

pub proof fn same_numbers(numbers: Numbers, part: Part, found: Estimates) {
  require 0 <= part.size <= max_terms, found.numbers.size == max_terms
  require every i in 0..max_terms { found.numbers[i] == numbers.number(part.first + i) }
  claim found.first(part.size) == values(numbers, part)
  claim if found.are_known(part.size) { are_short(numbers, part) }
}

pub spec fn is_true_of_rise(
  verdict: Verdict<Dip>,
  numbers: Numbers,
  parts: Parts,
  range: ShortRange,
) -> Bool {
  are_short(numbers, parts.curve)
    and short_checks.is_true_of_rise(verdict, values(numbers, parts.curve), range)
}

pub spec fn is_true_of_drift(
  verdict: Verdict<Excess>,
  numbers: Numbers,
  parts: Parts,
  range: ShortRange,
) -> Bool {
  (curve, previous) = (values(numbers, parts.curve), values(numbers, parts.previous))
  are_short(numbers, parts.curve)
    and are_short(numbers, parts.previous)
    and max(curve.size, previous.size) <= max_terms
    and not parts.has_percentage
    and numbers.number(parts.tolerance) is some(tolerance)
    and short_checks.is_true_of_drift(verdict, Curves { curve, previous, tolerance }, range)
}

// Each check that the sensor needs was made, and what it says is true.
pub spec fn are_true(
  findings: Findings<Dip, Excess>,
  numbers: Numbers,
  parts: Parts,
  known: KnownRange,
) -> Bool {
  range = known.range else return false
  is_true_of_rise(findings.rising, numbers, parts, range) and match findings.drift {
    some(verdict) => is_true_of_drift(verdict, numbers, parts, range)
    none => parts.previous.size == 0
  }
}

// The findings for a sensor whose checks the screen cleared.
pub spec fn screen_pass(parts: Parts) -> Findings<Dip, Excess> {
  Findings<Dip, Excess> {
    rising: :proved(1),
    drift: if parts.previous.size == 0 { none } else { some(:proved(2)) },
  }
}
