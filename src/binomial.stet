// Binomial coefficients, and the theorem that expands a power of a sum with them.

// By Pascal's triangle.
pub spec fn choose(n: Int, k: Int) -> Int {
  opaque

  decreases n
  claim if k < 0 or k > n { result == 0 }
  claim if n >= 0 and (k == 0 or k == n) { result == 1 }

  if k < 0 or k > n { 0 } else if n == 0 { 1 } else { choose(n - 1, k - 1) + choose(n - 1, k) }
}

// Returns "n choose k", given "n choose k - 1".
pub fn next(previous: Int, n: Int, k: Int) -> Int {
  proved require k >= 1 and previous == choose(n, k - 1)
  claim result == choose(n, k) by { follows_from_previous(n, k) }

  Int(i128(previous) * (n - k + 1) / k)
}

proof fn follows_from_previous(n: Int, k: Int) {
  decreases n
  claim choose(n, k) * k == choose(n, k - 1) * (n - k + 1)

  if 1 <= k <= n {
    follows_from_previous(n - 1, k)
    follows_from_previous(n - 1, k - 1)
  }
}

// The first terms of the expansion of (a + b)^n.
pub spec fn first_terms(a: Int, b: Int, n: Int, count: Int) -> Int {
  decreases count

  if count <= 0 { return 0 }
  first_terms(a, b, n, count - 1)
    + choose(n, count - 1) * a.power(count - 1) * b.power(n - (count - 1))
}

pub proof fn theorem(a: Int, b: Int, n: Int) {
  require n >= 0
  decreases n
  claim first_terms(a, b, n, n + 1) == (a + b).power(n)

  if n > 0 {
    theorem(a, b, n - 1)
    from_row_above(a, b, n, n + 1)
  }
}

proof fn from_row_above(a: Int, b: Int, n: Int, count: Int) {
  require n >= 1, count <= n + 1
  decreases count
  claim first_terms(a, b, n, count)
    == a * first_terms(a, b, n - 1, count - 1) + b * first_terms(a, b, n - 1, count)

  if count > 0 {
    from_row_above(a, b, n, count - 1)
    k = count - 1
    prove choose(n - 1, k) * b.power(n - k) == choose(n - 1, k) * b * b.power(n - 1 - k)
  }
}
