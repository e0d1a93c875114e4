// Follows the chain of a problem's lines, and gives each a verdict. findings.stet words them.
import ./explanation { Explainer, Explanation }
import ./fraction { Fraction }
import ./large_line
import ./mismatch { Mismatch }
import ./problem { Expansion, Obstacle, Problem }
import ./step { Label }
import ./term_table { Term }

// A `source` is the number of the line that this one was compared with.
pub type Verdict =
  | passed_over(Obstacle)
  | side_computation(value: Fraction)
  | first                        // It starts the chain, so there's nothing to compare it with.
  | alone                        // It's the first, and every other line is a side computation.
  | labeled(source: Int, Label)  // Any label but `unexplained`.
  | explained(Explanation)
  | unexplained(source: Int, Mismatch, was_try_too_large: Bool)

pub spec fn Verdict.is_identity(self) -> Bool {
  self is :side_computation(value) and value.is_zero()
}

pub spec fn Verdict.is_explained_step(self) -> Bool {
  self is :explained(_) | :labeled(_, :rearrangement | :sides_exchanged | :scaling(_))
}

pub spec fn Verdict.is_doubt(self) -> Bool {
  not (self is :first or @is_identity() or @is_explained_step())
}

pub spec fn identities(verdicts: [Verdict]) -> Int { verdicts.count(each => each.is_identity()) }
pub spec fn steps(verdicts: [Verdict]) -> Int { verdicts.count(each => each.is_explained_step()) }
pub spec fn doubts(verdicts: [Verdict]) -> Int { verdicts.count(each => each.is_doubt()) }

// Returns a verdict for each line.
pub fn judge(problem: Problem, is_explaining: Bool) -> List<Verdict> {
  claim result.size == problem.lines.size

  // Unless something is in doubt, every line is an identity or is in one chain of explained steps.
  claim if doubts(result) == 0 {
    result.size - identities(result) == if steps(result) == 0 { 0 } else { steps(result) + 1 }
  }

  var chain = Chain { is_explaining }, verdicts = List<Verdict>()
  verdicts.reserve(problem.lines.size)
  for at in 0..problem.lines.size {
    invariant verdicts.size == at
    invariant (chain.previous is not none) == any verdict in verdicts { verdict is :first }
    invariant if chain.previous is none { steps(verdicts) == 0 }
    invariant if doubts(verdicts) == 0 {
      side_computations(verdicts) == identities(verdicts)
        and at - identities(verdicts) == steps(verdicts) + Int(chain.previous is not none)
    }

    verdicts.push(chain.judge_line(problem, at))
  }

  if lone_line(verdicts) is some(at) { verdicts[at] = :alone }
  verdicts
}

fn lone_line(verdicts: [Verdict]) -> Int? {
  if verdicts.size - side_computations(verdicts) != 1 { return none }
  verdicts.find_where(verdict => verdict is :first)
}

fn side_computations(verdicts: [Verdict]) -> Int {
  verdicts.count(verdict => verdict is :side_computation(_))
}

// `previous` is the last line that could be expanded, and isn't a side computation.
type Chain { is_explaining: Bool, previous: Expanded? = none, explainer: Explainer = Explainer() }

type Expanded { line_number: Int, expansion: Expansion }
  claim if @expansion is :terms(terms) { term_table.is_collected(terms) }

fn Chain.judge_line(edit self, problem: Problem, at: Int) -> Verdict {
  claim match result {
    :passed_over(_) | :side_computation(_) => (@previous is none) == (old @previous is none)
    :alone => false
    else => @previous is not none and (result is :first) == (old @previous is none)
  }

  current = Expanded {
    line_number: problem.lines[at].number,
    expansion: problem.expand(at) catch obstacle { return :passed_over(obstacle) },
  }

  if @is_explaining and current.expansion.with_terms(explanation.side_value) is some(value) {
    return :side_computation(value)
  }

  verdict = if @previous.take() is some(before) {
    @judge_step(problem, before, current)
  } else {
    :first
  }

  @previous = current
  verdict
}

fn Chain.judge_step(edit self, problem: Problem, before: Expanded, after: Expanded) -> Verdict {
  claim result is :labeled(_, _) | :explained(_) | :unexplained(_, _, _)

  if before.expansion is :large(first)
      and after.expansion is :large(second)
      and large_line.equivalence(first, second) is some(label) {
    return :labeled(before.line_number, label)
  }

  before.expansion.with_terms(was => {
    after.expansion.with_terms(now => @judge_terms(problem, before.line_number, was, now))
  })
}

fn Chain.judge_terms(
  edit self,
  problem: Problem,
  source: Int,
  before: [Term],
  after: [Term],
) -> Verdict {
  proved require term_table.is_collected(before) and term_table.is_collected(after)
  claim result is :labeled(_, _) | :explained(_) | :unexplained(_, _, _)

  label = step.label(before, after)
  if label is not :unexplained { return :labeled(source, label) }

  outcome = if @is_explaining {
    @explainer.explain(problem.alphabet.layout, source, before, after)
  } else {
    :unexplained
  }

  was_try_too_large = outcome is :too_large
  match take outcome {
    :explained(how) => :explained(how)
    :unexplained | :too_large =>
      :unexplained(source, mismatch.find(before, after), was_try_too_large)
  }
}
