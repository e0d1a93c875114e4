// Makes up equations and transcripts, for comparing the fast code with the plain version.
import sim

// A test that draws its input from `Sim` takes an unused Round, so that it's run many times with
// different draws. With no parameters it would run only once, and a slow one gets fewer runs if it
// has just a Bool.
pub type Round = u8

// What a formula is made of. A choice that's listed twice is twice as likely.
pub data Style { atoms: List<Text>, powers: List<Text>, divisors: List<Text> }

pub const everyday = Style {
  atoms: ["x", "x", "y", "z", "0", "1", "2", "3", "12", "2.5"],
  powers: ["^2", "^2", "^3", " ^1", "²"],
  divisors: ["2", "3", "-4", "0.5", "2^2", "(-2/3)"],
}

pub const sixtieths = Style {
  atoms: ["x", "x", "y", "1", "3", "2.5", "0;30", "2;05", "75;0,36", "2;60"],
  powers: ["^2", "²"],
  divisors: ["2", "3", "7", "-0;45", "1;10"],
}

// These are near the limits of the shortcuts, or of the program.
pub const extreme = Style {
  atoms: "x x y a R t x_1 ش 0 1 7 46341 2147483648 3037000500 0.000000001 9223372036854775807".words()
    .map(word => copy word),
  powers: ["^0", "^2", "^2", "^9", "^10", "²"],
  divisors: ["2", "3", "0", "65537", "2147483647", "3037000501", "x", "(3 - 1)", "(x - x)"],
}

pub fn formula(style: Style, depth: Int) -> Text {
  var text = factor(style, depth)
  for _ in 0..Sim.below(4) {
    text += match Sim.below(8) {
      0 => "/{sim.one_of(style.divisors)}"
      1 => "{sim.one_of(["", " "])}({formula(style, 0)})"
      2 => sim.one_of(["x", " y", "z^2"])
      else => "{sim.one_of([" + ", " + ", " - ", "-", "*"])}{factor(style, depth)}"
    }
  }

  text
}

// A formula may have ^1 just before a division, or what looks like an equation's number, and both
// are refused. This one has the same values.
pub fn readable_formula(style: Style, depth: Int) -> Text {
  formula(style, depth).replace("^1/", "^1*1/").replace(" (", "(").replace(") ", ")")
}

fn factor(style: Style, depth: Int) -> Text {
  base = if depth > 0 and Sim.below(3) == 0 {
    "({formula(style, depth - 1)})"
  } else {
    sim.one_of(style.atoms)
  }

  power = if Sim.below(4) == 0 { sim.one_of(style.powers) } else { "" }
  "{sim.one_of(["", "", "", "", "-"])}{base}{power}"
}

// Returns the text with one character put in or taken out.
pub fn miscopied(text: Str) -> Text {
  var chars = text.char_list()
  at = Sim.below(chars.size)
  if Sim.below(2) == 0 {
    chars.remove(at)
  } else {
    chars.insert(at, sim.one_of("01x .^()+-*/=_#\t\r".char_list()))
  }

  Text.from_chars(chars)
}

// Returns some lines that are mostly related, and then a blank one.
pub fn problem(style: Style) -> Text {
  var left = formula(style, 1), right = formula(style, 0), text = ""
  for _ in 0..1 + Sim.below(5) {
    line = "{left} = {right}"
    text += sim.one_of(["", "", "", " ", "# note\n"])
    text += if Sim.below(12) == 0 { miscopied(line) } else { line }
    text += sim.one_of(["\n", "\n", "\n", "\r\n", "  # aside\n", " \n"])

    (other, by) = (factor(style, 0), sim.one_of(style.divisors))
    (left, right) = match Sim.below(7) {
      0 => (right, left)
      1 => ("{left} + {other}", "{other} + {right}")
      2 => ("{by}({left})", "{by}({right})")
      3 => ("({left})/{by}", "({right})/{by} + {other}")
      4 => (right, "{left} - {other}")
      5 => ("{left} + {other}", right)
      else => (formula(style, 1), right)
    }
  }

  text + sim.one_of(["\n", "\n", "\r\n", " \n\n", "\t\n"])
}

// Returns lines that are products of the same few factors, among side computations and slips.
pub fn factored_problem(style: Style) -> Text {
  factors = List.filled_by(3, _ => "({formula(style, 0)})")
  var text = ""
  for _ in 0..1 + Sim.below(7) {
    product = List.filled_by(1 + Sim.below(3), _ => sim.one_of(factors)).join("")
    text += match Sim.below(10) {
      0 => "{product} = {product} + {Sim.below(2)}\n"
      1 => "{product} = 1\n"
      else => "{product} = 0\n"
    }
  }

  text + "\n"
}

const sums: List<Text> = ["x + 1", "2 - 2x", "x/2 + y/3", "3y + 2x", "x - y", "x^2 + x/5 - 1"]

// The sums often repeat. Near the limit, about half of these formulas are too large.
pub fn powers_of_sums(is_near_limit: Bool) -> Text {
  usual = sim.one_of(sums)
  highest = if is_near_limit { 24 } else { 5 }
  usual_exponent = Sim.below(highest)
  [a, b, c] = List.filled_by(3, _ => {
    sum = if Sim.below(3) == 0 { sim.one_of(sums) } else { usual }
    "({sum})^{if Sim.below(2) == 0 { Sim.below(highest) } else { usual_exponent }}"
  }) else panic("there are three")

  number = sim.one_of(["1", "2", "-3", "0", "1/2", "y", usual])
  sim.one_of([
    "{a}({b} + {number})",
    "({a} - {number})({b} + {c})",
    "({a}{b})/7 - {c}({number})",
    "({a} + {number})^2 - {b}",
    "({number})({a})^3 + {b}{c}",
    "((x + 2y + 1)^{usual_exponent} (4 - 2x + 2y)^{usual_exponent})/3 - {a}",
    "{a}({number})({b} - {c})",
  ])
}

// Replaces K with a number that passes the test, where the next one up doesn't. It has to pass
// with 1.
pub fn at_edge(shape: Str, is_accepted: fn(Str) -> Bool) -> Text {
  var low = 1, high = Int.max_value()
  while high - low > 1 {
    middle = low + (high - low) / 2
    if is_accepted(shape.replace("K", "{middle}")) { low = middle } else { high = middle }
  }

  shape.replace("K", "{low}")
}

pub const endings: List<Text> = ["\n", "\r\n", "\r", "\u{b}", "\u{85}", "\u{2028}", "\u{2029}"]

// The last two have a form feed, and characters that share bytes with a line ending.
pub const line_texts: List<Text> = [
  "",
  "",
  " \t",
  "x = 1",
  "2x = 2 # aside",
  "x² − 1 = 0",
  "# note",
  "x = 1 # \u{c}x = 2",
  "م = 1 # م Å \u{2027} \u{2068} … \u{1028} x = 2",
]
