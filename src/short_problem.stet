// Checks a problem whose lines are all short, with no allocation. Most problems are like that.
import ./evaluation { Rational }
import ./findings { Findings }
import ./monomial { Monomial }
import ./short_alphabet { Letters }
import ./short_line
import ./short_mismatch { Workspace }
import ./shortcut { Declined }
import ./small_table { SmallTable }
import ./step { Label }
import ./transcript { Batch, Position }
import ./whole_terms

// The lines of a problem take turns in the two tables of `lines`.
pub type ShortChecker {
  letters: Letters,
  lines: [SmallTable; 2],
  spare: List<SmallTable>,
  workspace: Workspace,
}

pub fn ShortChecker.new() -> ShortChecker {
  ShortChecker {
    letters: Letters(),
    lines: [SmallTable(); 2],
    spare: List.filled(short_line.spare_tables, SmallTable()),
    workspace: Workspace(),
  }
}

// Checks the next problem, if there is one, and moves past it. Returns false, with the position and
// the findings as they were, if it needs the general code.
pub fn ShortChecker.check(
  edit self,
  batch: Batch,
  edit position: Position,
  edit found: Findings,
) -> Bool {
  (size, tally) = (found.text.size, found.tally)
  position = @check_or_decline(batch.text, position, edit found) catch Declined {} {
    found.text.truncate(size)
    found.tally = tally
    return false
  }

  true
}

inline fn ShortChecker.check_or_decline(
  edit self,
  text: [u8],
  start: Position,
  edit found: Findings,
) -> Position {
  @letters.make_room()
  var at: Size = start.at, number = start.line_number
  var previous: Int? = none, turn = 0, line_count = 0
  while at < text.size {
    is_blank = transcript.skip_indent(text, edit at)
    if not is_blank and text[at] != '#' {
      from = at
      at = short_line.expand(text, from, edit @letters, edit @lines[turn], edit @spare)
      found.add_line(number, text[from..at].trim_end())
      if previous is some(source) {
        step_label = label(@lines[1 - turn], @lines[turn])
        found.add_label(step_label, source, :fractions)
        if step_label is :unexplained {
          @workspace.show(@letters, @lines[1 - turn], @lines[turn], (source, number), edit found)
        }
      }

      (previous, turn) = (number, 1 - turn)
      line_count += 1
    }

    (at, number) = (after_line_end(text, at), number + 1)
    if is_blank and previous is not none { break }
  }

  if line_count == 1 { found.add_alone() }
  found.end_problem(line_count)
  Position { at, line_number: number }
}

// Only a comment may come before the end of the line.
inline fn after_line_end(text: [u8], at: Size) -> Size {
  if text[at] == '\n' { return at + 1 }
  if text[at] == '#' { return at + text[at..].find_or_end('\n') + 1 }
  if not text[at..].starts_with("\r\n") { fail Declined {} }
  at + 2
}

// Whether `after` is `before` with every coefficient multiplied by `above / below`, which isn't
// zero.
spec fn is_multiple(after: SmallTable, before: SmallTable, above: Int, below: Int) -> Bool {
  is_in_ratio(before, after, below * before.denominator, above * after.denominator)
}

spec fn is_in_ratio(before: SmallTable, after: SmallTable, was: Int, now: Int) -> Bool {
  was != 0
    and now != 0
    and every key: Monomial { before.numerator(key) * now == after.numerator(key) * was }
}

inline fn label(before: SmallTable, after: SmallTable) -> Label {
  claim if succeeds {
    (result is :rearrangement) == is_multiple(after, before, 1, 1)
  }

  claim if succeeds {
    match result {
      :rearrangement => true
      :sides_exchanged => is_multiple(after, before, -1, 1)
      :scaling(factor) => is_multiple(after, before, factor.numerator, factor.denominator)
        and factor.numerator.abs() != factor.denominator
      :unexplained => every factor: Rational {
        not is_multiple(after, before, factor.above, factor.below)
      }
      :factor_too_large => false
    }
  }

  (was, now) = common_ratio(before, after) else {
    prove every factor: Rational { not is_multiple(after, before, factor.above, factor.below) } by {
      rules_out(before, after, factor.below * before.denominator, factor.above * after.denominator)
    }

    return :unexplained
  }

  (above, below) = (now * before.denominator, was * after.denominator)
  if above == below { return :rearrangement }
  if above == -below { return :sides_exchanged }
  :scaling(short_mismatch.quotient(above, below))
}

// Returns one monomial's two numerators, if all the others are in the same ratio. They're zeros if
// there are no terms.
inline fn common_ratio(before: SmallTable, after: SmallTable) -> (Int, Int)? {
  claim if succeeds and result is some((was, now)) {
    if was == 0 {
      now == 0 and every key: Monomial { before.numerator(key) == 0 and after.numerator(key) == 0 }
    } else {
      is_in_ratio(before, after, was, now)
        and any key: Monomial { before.numerator(key) == was and after.numerator(key) == now }
    }
  }

  claim if succeeds and result is none { has_no_ratio(before, after) }

  proof small_table.has_its_slots(before)
  proof small_table.has_its_slots(after)

  // If any factor works, it's the one between these two numerators.
  var first_before = 0, first_after = 0, differences = 0
  for at in before.used_slots() {
    invariant before.has_slots(_rest) and differences >= 0
    invariant if first_before == 0 {
      first_after == 0 and differences == 0 and _rest.bits == before.used
    } else {
      any key: Monomial {
        before.numerator(key) == first_before and after.numerator(key) == first_after
      }
    }

    invariant differences > 0 or every done in 0..64 {
      if has_bit(before.used, done) and not has_bit(_rest.bits, done) {
        first_after != 0
          and before.numerators[done] * first_after
            == after.numerator(before.monomials[done]) * first_before
      }
    }

    (was, now) = (before.numerators[at], after.numerator_of(before.monomials[at]))
    if first_before == 0 { (first_before, first_after) = (was, now) }
    differences += Int(now == 0) + Int(was * first_after != now * first_before)
  }

  if differences > 0 { return none }

  proof whole_terms.counts_decide(before.terms(), after.terms())
  if before.used.count_ones() != after.used.count_ones() { return none }
  (first_before, first_after)
}

// One line lacks a term of the other's, or two terms are in different ratios.
spec fn has_no_ratio(before: SmallTable, after: SmallTable) -> Bool {
  (any key: Monomial { (before.numerator(key) == 0) != (after.numerator(key) == 0) })
    or any a: Monomial {
      any b: Monomial {
        before.numerator(a) * after.numerator(b) != after.numerator(a) * before.numerator(b)
      }
    }
}

proof fn rules_out(before: SmallTable, after: SmallTable, was: Int, now: Int) {
  require has_no_ratio(before, after)
  claim not is_in_ratio(before, after, was, now)
}
