// Facts about numbers with no common divisor, for the proofs that fractions stay in lowest terms.

// Euclid's algorithm. It finds the greatest common divisor as `a * x + b * y`, and what's left of
// each number after dividing by it.
spec data Euclid { x: Int, y: Int, a_rest: Int, b_rest: Int }

spec fn euclid(a: Int, b: Int) -> Euclid {
  opaque

  decreases max(b, -b)
  claim a * result.x + b * result.y >= 0
  claim a == (a * result.x + b * result.y) * result.a_rest
  claim b == (a * result.x + b * result.y) * result.b_rest

  if b == 0 {
    sign = if a < 0 { -1 } else { 1 }
    return Euclid { x: sign, y: 0, a_rest: sign, b_rest: 0 }
  }

  next = euclid(b, a % b)
  Euclid {
    x: next.y,
    y: next.x - a / b * next.y,
    a_rest: next.b_rest + a / b * next.a_rest,
    b_rest: next.a_rest,
  }
}

pub spec fn are_coprime(a: Int, b: Int) -> Bool {
  opaque
  a * euclid(a, b).x + b * euclid(a, b).y == 1
}

proof fn divisor_is_no_larger(divisor: Int, rest: Int, number: Int) {
  require divisor >= 0, number > 0, number == divisor * rest
  claim 0 < divisor <= number
}

// Whatever divides both numbers divides any sum of their multiples.
proof fn by_combination(a: Int, b: Int, x: Int, y: Int) {
  require a * x + b * y == 1
  claim are_coprime(a, b)

  found = euclid(a, b)
  common = a * found.x + b * found.y
  divisor_is_no_larger(common, found.a_rest * x + found.b_rest * y, 1)
}

pub proof fn in_any_order_and_sign(a: Int, b: Int) {
  require are_coprime(a, b)
  claim are_coprime(b, a) and are_coprime(-a, b) and are_coprime(-b, -a)

  found = euclid(a, b)
  by_combination(b, a, found.y, found.x)
  by_combination(-a, b, -found.x, found.y)
  by_combination(-b, -a, -found.y, -found.x)
}

pub proof fn after_dividing(a: Int, b: Int) {
  require Int.min_value() < a <= Int.max_value(), 1 <= b <= Int.max_value()
  claim are_coprime(a / a.gcd(b), b / a.gcd(b))

  found = euclid(a, b)
  common = a * found.x + b * found.y
  greatest = a.gcd(b)
  divisor_is_no_larger(common, greatest / common, greatest)
  by_combination(a / greatest, b / greatest, found.x, found.y)
}

pub proof fn of_divisors(a: Int, a_rest: Int, b: Int, b_rest: Int) {
  require are_coprime(a * a_rest, b * b_rest)
  claim are_coprime(a, b)

  found = euclid(a * a_rest, b * b_rest)
  by_combination(a, b, a_rest * found.x, b_rest * found.y)
}

pub proof fn with_product(a: Int, b: Int, c: Int) {
  require are_coprime(a, b), are_coprime(a, c)
  claim are_coprime(a, b * c)

  (p, q) = (euclid(a, b), euclid(a, c))
  by_combination(a, b * c, p.x * (a * q.x + c * q.y) + b * p.y * q.x, p.y * q.y)
}

pub proof fn after_adding_multiple(a: Int, b: Int, times: Int) {
  require are_coprime(a, b)
  claim are_coprime(a + times * b, b)

  found = euclid(a, b)
  by_combination(a + times * b, b, found.x, found.y - times * found.x)
}

// Multiplying a/b by c/d leaves lowest terms, if nothing cancels across.
pub proof fn of_products(a: Int, b: Int, c: Int, d: Int) {
  require are_coprime(a, b), are_coprime(a, d), are_coprime(c, b), are_coprime(c, d)
  claim are_coprime(a * c, b * d)

  with_product(a, b, d)
  in_any_order_and_sign(a, b * d)
  in_any_order_and_sign(c, b * d)
}

// In the sum of a/(b g) and c/(d g), only a divisor of g can cancel. Here g is `canceled * rest`.
pub proof fn of_sum(a: Int, b: Int, c: Int, d: Int, canceled: Int, total: Int, rest: Int) {
  require are_coprime(a, b * (canceled * rest)), are_coprime(c, d * (canceled * rest))
  require are_coprime(b, d), are_coprime(total, rest), total * canceled == a * d + c * b
  claim are_coprime(total, b * (d * rest))

  in_any_order_and_sign(b, d)
  with_one_denominator(a, b, c, d, canceled * rest)
  with_one_denominator(c, d, a, b, canceled * rest)
  of_divisors(total, canceled, b, 1)
  of_divisors(total, canceled, d, 1)
  with_product(total, d, rest)
}

proof fn with_one_denominator(a: Int, b: Int, c: Int, d: Int, common: Int) {
  require are_coprime(a, b * common), are_coprime(d, b)
  claim are_coprime(a * d + c * b, b)

  of_divisors(a, 1, b, common)
  of_products(a, b, d, 1)
  after_adding_multiple(a * d, b, c)
}

// If a/b and c/d are equal and in lowest terms, then they're written alike.
pub proof fn lowest_terms_are_unique(a: Int, b: Int, c: Int, d: Int) {
  require are_coprime(a, b), are_coprime(c, d), b > 0, d > 0, a * d == c * b
  claim a == c and b == d

  (p, q) = (euclid(a, b), euclid(c, d))
  divisor_is_no_larger(b, c * p.x + d * p.y, d)
  divisor_is_no_larger(d, a * q.x + b * q.y, b)
}
