// Checks a problem whose lines are all short, with no allocation. Most problems are like that.
import ./batches { Batch }
import ./findings { Findings }
import ./short_alphabet { Letters }
import ./short_line { skip_spaces }
import ./short_mismatch { Workspace }
import ./shortcut { Declined }
import ./small_table { SmallTable }
import ./step { Label }
import ./transcript { Place }

// The lines of a problem take turns in the two tables of `lines`.
pub type ShortChecker {
  letters: Letters,
  lines: [SmallTable; 2],
  spare: List<SmallTable>,
  workspace: Workspace,
}

pub fn ShortChecker.new() -> ShortChecker {
  ShortChecker {
    letters: Letters(),
    lines: [SmallTable(); 2],
    spare: List.filled(short_line.spare_tables, SmallTable()),
    workspace: Workspace(),
  }
}

// Checks the next problem, if there is one, and moves past it. Returns false, with the place and
// the findings as they were, if it needs the general code.
pub fn ShortChecker.check(
  edit self,
  batch: Batch,
  edit place: Place,
  edit found: Findings,
) -> Bool {
  (size, tally) = (found.text.size, found.tally)
  place = @check_or_decline(batch.text, place, edit found) catch Declined {} {
    found.text.truncate(size)
    found.tally = tally
    return false
  }

  true
}

inline fn ShortChecker.check_or_decline(
  edit self,
  text: [u8],
  start: Place,
  edit found: Findings,
) -> Place {
  @letters.make_room()
  var at = start.at, number = start.line_number, previous: Int? = none, turn = 0
  while at < text.size {
    at = skip_spaces(text, at)
    is_blank = text[at] is '\n' | '\r'
    if not is_blank and text[at] != '#' {
      from = at
      at = short_line.expand(text, from, edit @letters, edit @lines[turn], edit @spare)
      found.add_line(number, text[from..at].trim_end())
      if previous is some(source) {
        step_label = label(@lines[1 - turn], @lines[turn])
        found.add_label(step_label, source)
        if step_label is :unexplained {
          @workspace.show(@letters, @lines[1 - turn], @lines[turn], (source, number), edit found)
        }
      }

      (previous, turn) = (number, 1 - turn)
    }

    (at, number) = (after_line_end(text, at), number + 1)
    if is_blank and previous is not none { break }
  }

  if previous is not none { found.text.push('\n') }
  Place { at, line_number: number }
}

// Only a comment may come before the end of the line.
inline fn after_line_end(text: [u8], at: Size) -> Size {
  if text[at] == '\n' { return at + 1 }
  if text[at] == '#' { return at + text[at..].find_or_end('\n') + 1 }
  if not text[at..].starts_with("\r\n") { fail Declined {} }
  at + 2
}

inline fn label(before: SmallTable, after: SmallTable) -> Label {
  // If any factor works, it's the one between these two numerators.
  var first_before = 0, first_after = 0, differences = 0
  for at in before.used_slots() {
    (was, now) = (before.numerators[at], after.numerator_of(before.monomials[at]))
    if first_before == 0 { (first_before, first_after) = (was, now) }
    differences += Int(now == 0) + Int(was * first_after != now * first_before)
  }

  if differences > 0 or before.used.count_ones() != after.used.count_ones() { return :unexplained }

  (above, below) = (first_after * before.denominator, first_before * after.denominator)
  if above == below { return :rearrangement }
  if above == -below { return :sides_exchanged }
  :scaling(short_mismatch.quotient(above, below))
}
