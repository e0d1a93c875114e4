// Reads an equation into operations in postfix order. Neither reading them nor running them
// recurses, so parentheses can nest to any depth.
import ./doubtful
import ./fraction { Fraction }
import ./tokens { Token, Tokens, Unknown }

pub type Operation =
  | number(Fraction)
  | unknown(Unknown)
  | negate
  | power(u64)
  | add
  | multiply
  | divide

pub fn Operation.operand_count(self) -> Size {
  match self {
    :number(_) | :unknown(_) => 0
    :negate | :power(_) => 1
    :add | :multiply | :divide => 2
  }
}

// Run on a stack, the operations leave one value: the left side minus the right side.
pub type Equation { pub readonly operations: List<Operation> }

// Takes the top value from a stack that an equation's operations are being run on.
pub fn pop_operand<T>(edit stack: List<T>) -> T {
  stack.pop() else panic("the parser gives every operation its operands")
}

// What is waiting for the end of its right operand. Higher strengths bind more tightly.
table Pending | strength: Int | operation: Operation? {
  parenthesis | 0             | none
  add         | 1             | :add
  multiply    | 2             | :multiply
  divide      | 2             | :divide
  negate      | 3             | :negate
}

type Parser { tokens: Tokens, operations: List<Operation> = [], pending: List<Pending> = [] }

pub fn parse(line: Str) -> Equation {
  var parser = Parser { tokens: Tokens(line) }
  if parser.side() is :end { fail parser.tokens.error("expected an = sign") }
  if parser.side() is :equals { fail parser.tokens.error("a line can have only one = sign") }

  Equation { operations: take parser.operations + [:negate, :add] }
}

// Every token is read here, so this is the one place where doubtful notation is refused.
inline fn Parser.next(edit self, follows_base: Bool = false) -> Token {
  token = @tokens.next()
  if doubtful.about(token, @tokens, follows_base) is some(doubt) {
    fail @tokens.error(doubt.reason)
  }

  token
}

// Reads one side, and returns the token that ends it, which is `equals` or `end`.
fn Parser.side(edit self) -> Token {
  var token = @operand(@next())
  loop {
    token = match token {
      :plus => @infix(:add, @next())
      :minus => @infix(:add, :minus)  // To subtract is to add the negation.
      :times => @infix(:multiply, @next())
      :divide => @infix(:divide, @next())
      :unknown(_) | :open => @infix(:multiply, token)
      :close => @close_parenthesis()

      // Neither "x2" nor "2 1/2" is likely to mean a product.
      :number(_) => fail @tokens.error("expected +, -, *, / or ^ before this number")
      :power(_) => fail @tokens.error("a power of a power needs parentheses")
      :equals | :end => break
    }
  }

  @finish_down_to(:add)
  if not @pending.is_empty() { fail @tokens.error("expected a closing parenthesis") }
  token
}

// Starts an operation whose right operand begins with `first`. Like the next three methods, it
// returns the token that follows what it read.
fn Parser.infix(edit self, operator: Pending, first: Token) -> Token {
  @finish_down_to(operator)
  @pending.push(operator)
  @operand(first)
}

// Reads any minus signs and opening parentheses, and then a number or an unknown.
fn Parser.operand(edit self, first: Token) -> Token {
  var token = first
  while token is :minus | :open {
    @pending.push(if token is :minus { :negate } else { :parenthesis })
    token = @next()
  }

  match token {
    :number(number) => @operations.push(:number(number))
    :unknown(unknown) => @operations.push(:unknown(unknown))
    else => fail @tokens.error("expected a number, an unknown or an opening parenthesis")
  }

  @optional_power()
}

fn Parser.close_parenthesis(edit self) -> Token {
  @finish_down_to(:add)
  if @pending.pop() is none { fail @tokens.error("this parenthesis was never opened") }
  @optional_power()
}

fn Parser.optional_power(edit self) -> Token {
  token = @next(follows_base: true)
  :power(exponent) = token else return token
  @operations.push(:power(exponent))
  @next()
}

// Writes out the pending operations that bind at least as tightly as `weakest`.
fn Parser.finish_down_to(edit self, weakest: Pending) {
  while @pending.last() is some(top) and top.strength >= weakest.strength {
    @operations.push(top.operation else panic("a parenthesis is weaker than every operator"))
    _ = @pending.pop()
  }
}
