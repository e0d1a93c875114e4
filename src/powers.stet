// Expands a power of a sum by the binomial theorem.
//
// If a sum is P + Q, where P and Q share no unknown, then the powers of each are far smaller than
// those of the whole, and few of the terms in their products are alike. So little more work is done
// than the answer has terms.
part proofs/powers

import ./binomial
import ./evaluation { Point }
import ./monomial { Layout, Monomial }
import ./whole_table { WholeTable }
import ./whole_terms {
  WholeTerm, degree, has_room_for_power, have_room, is_collected, one, value_of,
}

// A product that has yet to be multiplied out. The factor isn't zero.
pub data Product { factor: Int, left: List<WholeTerm>, right: List<WholeTerm> }

pub fn Product.pairs(self) -> Int { @left.size * @right.size }

pub spec fn Product.degree(self, layout: Layout, field: Int) -> Int {
  require 0 <= field < layout.fields

  degree(@left, layout, field) + degree(@right, layout, field)
}

// Whether the products can be multiplied out with no exponent spilling.
pub spec fn all_have_room(products: [Product], layout: Layout) -> Bool {
  every product in products { have_room(product.left, product.right, layout) }
}

// What a monomial's numerator comes to, once the products are multiplied out and added up.
pub spec fn numerator_in_products(products: [Product], key: Monomial) -> Int {
  products.sum(product => product.numerator(key))
}

pub spec fn Product.numerator(self, key: Monomial) -> Int {
  @factor * whole_terms.numerator_in_product(@left, @right, key)
}

pub spec fn Product.value(self, point: Point) -> Int {
  @factor * value_of(@left, point) * value_of(@right, point)
}

pub spec fn value_of_products(products: [Product], point: Point) -> Int {
  products.sum(product => product.value(point))
}

// A multiple of a power of a sum. The base is from the highest monomial down, its first numerator
// is positive, and its numerators have no common divisor. So equal powers have equal bases.
pub data Power { factor: Int, base: List<WholeTerm>, exponent: Int }

pub spec fn Power.degree(self, layout: Layout, field: Int) -> Int {
  require 0 <= field < layout.fields

  @exponent * degree(@base, layout, field)
}

pub spec fn Power.value(self, point: Point) -> Int {
  @factor * value_of(@base, point).power(@exponent)
}

pub spec fn Power.is_valid(self) -> Bool { @exponent >= 0 and is_collected(@base) }

// The sum has at least two terms.
pub fn Power.new(take sum: List<WholeTerm>, exponent: Int) -> Power {
  proved require exponent >= 0 and is_collected(sum)
  claim result.is_valid() and result.exponent == exponent
  claim every point: Point {
    result.value(point) == value_of(old sum, point).power(exponent)
  }

  claim every layout: Layout {
    every field in 0..layout.fields {
      degree(result.base, layout, field) == degree(old sum, layout, field)
    }
  }

  sum.sort_by(term => ~term.monomial)
  spec sorted = sum
  common = common_divisor(sum, 0) * sum[0].numerator.sign()
  for edit term in sum { term.numerator /= common }
  proof whole_terms.of_multiple(sorted, sum, common)
  prove every point: Point {
    value_of(sorted, point).power(exponent)
      == common.power(exponent) * value_of(sum, point).power(exponent)
  } by {
    power_of_product(common, value_of(sum, point), exponent)
  }

  Power { factor: common.pow(exponent), base: sum, exponent }
}

// Whether the two have the same exponent, and their bases the same monomials.
pub fn Power.has_shape_of(self, other: Power) -> Bool {
  @exponent == other.exponent
    and @base.map(term => term.monomial) == other.base.map(term => term.monomial)
}

pub fn Power.times(self, other: Power, layout: Layout) -> Power {
  require @exponent == other.exponent
  proved require @exponent >= 1 and have_room(@base, other.base, layout)
  claim result.is_valid() and result.exponent == @exponent
  claim every point: Point {
    if point.layout == layout { result.value(point) == @value(point) * other.value(point) }
  } by {
    power_of_product(value_of(@base, point), value_of(other.base, point), @exponent)
  }

  claim every field in 0..layout.fields {
    result.degree(layout, field) <= @degree(layout, field) + other.degree(layout, field)
  }

  var scratch = WholeTable()
  var product = Power(multiplied(@base, other.base, layout, edit scratch), @exponent)
  product.factor *= @factor * other.factor
  product
}

// Returns the greatest divisor of all the numerators and of one more number.
pub fn common_divisor(terms: [WholeTerm], number: Int) -> Int {
  claim result >= 0 or result == number
  claim if result != 0 {
    number % result == 0 and every term in terms { term.numerator % result == 0 }
  }

  claim if result == 0 {
    number == 0 and every term in terms { term.numerator == 0 }
  }

  var common = number
  for at, term in terms {
    invariant if common == 0 {
      number == 0 and every done in terms[..at] { done.numerator == 0 }
    }

    if common == 1 { break }
    common = common.gcd(term.numerator)
  }

  common
}

// Returns products that add up to this power.
pub fn Power.products(self, layout: Layout) -> List<Product> {
  proved require has_room_for_power(@base, @exponent, layout)
  claim every point: Point {
    if point.layout == layout { value_of_products(result, point) == @value(point) }
  }

  claim every product in result {
    every field in 0..layout.fields { product.degree(layout, field) <= @degree(layout, field) }
  }

  (first, second) = split(layout, @base) else {
    var raised: List<WholeTerm> = [one], collected = WholeTable()
    for done in 0..@exponent {
      invariant is_power_of(raised, @base, done, layout)

      raised = multiplied(raised, @base, layout, edit collected)
    }

    return [Product { factor: @factor, left: [one], right: raised }]
  }

  var falling = all_powers(layout, second, @exponent), found = List<Product>(), ways = 1
  spec rights = falling
  for taken, left in take all_powers(layout, first, @exponent) {
    invariant found.size == taken
      and falling == rights[..rights.size - taken]
      and ways == binomial.choose(@exponent, taken)
    invariant every point: Point {
      if point.layout == layout {
        value_of_products(found, point)
          == @factor * binomial.first_terms(
            value_of(first, point),
            value_of(second, point),
            @exponent,
            taken,
          )
      }
    }

    right = falling.pop() else panic("both halves have as many powers")
    proof halves_stay_within(left, right, first, second, @base, taken, @exponent, layout)
    found.push(Product { factor: @factor * ways, left, right })
    ways = binomial.next(ways, @exponent, found.size)
  }

  proof halves_make_power(first, second, @base, @exponent, layout)

  found
}

spec fn is_power_of(raised: [WholeTerm], sum: [WholeTerm], exponent: Int, layout: Layout) -> Bool {
  (every field in 0..layout.fields {
    degree(raised, layout, field) <= exponent * degree(sum, layout, field)
  })
    and every point: Point {
      if point.layout == layout {
        value_of(raised, point) == value_of(sum, point).power(exponent)
      }
    }
}

spec fn are_powers_of(found: [List<WholeTerm>], sum: [WholeTerm], layout: Layout) -> Bool {
  every exponent in 0..found.size { is_power_of(found[exponent], sum, exponent, layout) }
}

spec fn are_halves(
  first: [WholeTerm],
  second: [WholeTerm],
  sum: [WholeTerm],
  layout: Layout,
) -> Bool {
  (every field in 0..layout.fields {
    max(degree(first, layout, field), degree(second, layout, field)) <= degree(sum, layout, field)
  })
    and every point: Point {
      value_of(first, point) + value_of(second, point) == value_of(sum, point)
    }
}

// Returns every power of the sum from 0 up to the highest.
fn all_powers(layout: Layout, sum: [WholeTerm], highest: Int) -> List<List<WholeTerm>> {
  proved require has_room_for_power(sum, highest, layout)
  claim result.size == highest + 1 and are_powers_of(result, sum, layout)

  var found: List<List<WholeTerm>> = [[one]], collected = WholeTable()
  (first, second) = split(layout, sum) else {
    for exponent in 0..highest {
      invariant found.size == exponent + 1 and are_powers_of(found, sum, layout)

      proof has_room_to_go_on(found[exponent], sum, exponent, highest, layout)
      found.push(multiplied(found[exponent], sum, layout, edit collected))
    }

    return found
  }

  (lefts, rights) = (all_powers(layout, first, highest), all_powers(layout, second, highest))
  for exponent in 1..highest + 1 {
    invariant found.size == exponent and are_powers_of(found, sum, layout)

    collected.clear(
      List.filled_by(exponent + 1, k => lefts[k].size * rights[exponent - k].size).sum()
    )
    var ways = 1
    for taken in 0..exponent + 1 {
      invariant every field in 0..layout.fields {
        degree(collected.terms, layout, field) <= exponent * degree(sum, layout, field)
      }

      invariant every point: Point {
        if point.layout == layout {
          value_of(collected.terms, point) == binomial.first_terms(
            value_of(first, point),
            value_of(second, point),
            exponent,
            taken,
          )
        }
      }

      proof halves_stay_within(
        lefts[taken],
        rights[exponent - taken],
        first,
        second,
        sum,
        taken,
        exponent,
        layout,
      )
      collected.add_product(ways, lefts[taken], rights[exponent - taken], layout)
      ways = binomial.next(ways, exponent, taken + 1)
    }

    proof halves_make_power(first, second, sum, exponent, layout)
    found.push(copy collected.terms)
  }

  found
}

pub fn multiplied(
  a: [WholeTerm],
  b: [WholeTerm],
  layout: Layout,
  edit scratch: WholeTable,
) -> List<WholeTerm> {
  proved require have_room(a, b, layout)
  claim every point: Point {
    if point.layout == layout {
      value_of(result, point) == value_of(a, point) * value_of(b, point)
    }
  }

  claim is_collected(result) and every field in 0..layout.fields {
    degree(result, layout, field) <= degree(a, layout, field) + degree(b, layout, field)
  }

  scratch.clear(a.size * b.size)
  scratch.add_product(1, a, b, layout)
  copy scratch.terms
}

// Divides a sum into two that share no unknown, about evenly if it can. The second has the
// constant. Returns none if it would have nothing else.
fn split(layout: Layout, sum: [WholeTerm]) -> (List<WholeTerm>, List<WholeTerm>)? {
  claim if result is some((first, second)) { are_halves(first, second, sum, layout) }

  unknown_sets = sum.map(term => layout.unknowns_in(term.monomial))
  var chosen: u64 = 0
  for seed in unknown_sets {
    if (seed & ~chosen) == 0 { continue }

    wider = with_linked_unknowns(chosen | seed, unknown_sets)
    if chosen != 0 and 2 * unknown_sets.count(set => (set & wider) != 0) > sum.size { break }
    chosen = wider
  }

  var first = List<WholeTerm>(), second = List<WholeTerm>()
  for at, term in sum {
    invariant are_halves(first, second, sum[..at], layout)

    if (unknown_sets[at] & chosen) != 0 { first.push(term) } else { second.push(term) }
  }

  if second.all(term => term.monomial == monomial.constant) { return none }
  (first, second)
}

// Adds every unknown that shares a term with one of these, and so on.
fn with_linked_unknowns(unknowns: u64, unknown_sets: [u64]) -> u64 {
  var wider = unknowns
  for set in unknown_sets {
    if (set & wider) != 0 { wider |= set }
  }

  if wider == unknowns { wider } else { with_linked_unknowns(wider, unknown_sets) }
}
