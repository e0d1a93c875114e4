// Compares two sums of products without ever holding all their terms.
//
// A monomial's band is the remainder, by a prime, of some fields of its word. Multiplying monomials
// adds their words, and so their bands, which tells us the pairs of terms that make up any one
// band. Like terms are in the same band, so each can be collected and compared alone, in tables
// that stay in the cache.
import parallel
import ./monomial { Layout, Monomial }
import ./powers { Product, all_have_room }
import ./whole_table { WholeTable, WholeTerm }
import ./whole_terms { degree, have_room }

// The numerators that one monomial has in each sum, or two zeros if there are no terms.
pub data Ratio { before: Int, after: Int }

const no_terms = Ratio { before: 0, after: 0 }

// Each is about twice the last, and the powers of two have many different remainders by it.
const primes: List<Int> = [3, 5, 11, 19, 37, 59, 107, 227, 467, 1019, 2027, 4079]

// Bands are about this size, unless that would cut the products' rows shorter than `shortest_row`.
const pairs_in_band = 1024
const shortest_row = 32

// Less work than this isn't worth handing to another core.
const pairs_for_a_core = 128 * 1024
const most_shares = 8

// The mask has all the bits of the fields that count.
type Banding { layout: Layout, mask: u64, count: Int }

inline fn Banding.band_of(self, term: WholeTerm) -> Int {
  Int((term.monomial & @mask) % u64(@count))
}

// Returns none unless the two sums have the same monomials, and all their numerators are in one
// ratio.
pub fn common_ratio(before: [Product], after: [Product], layout: Layout) -> Ratio? {
  proved require all_have_room(before, layout) and all_have_room(after, layout)

  pairs = max(count_pairs(before), count_pairs(after))
  banding = choose_banding(before, after, layout)
  shares = (pairs / pairs_for_a_core).clamp(1, min(banding.count, most_shares))
  common_ratio_in_bands(before, after, banding, shares)
}

// Returns the collected terms in no particular order.
pub fn all_terms(products: [Product], layout: Layout) -> List<WholeTerm> {
  proved require all_have_room(products, layout)

  banding = choose_banding(products, [], layout)
  banded = products.map(product => BandedProduct(product, banding))
  var terms = List<WholeTerm>(), collected = WholeTable()
  for band in 0..banding.count {
    collect_band(banded, band, banding, edit collected)
    terms.extend(collected.terms)
  }

  terms
}

fn count_pairs(products: [Product]) -> Int { products.sum(product => product.pairs()) }

// Any banding gives the same answer. The two sides of a power's products share no unknown, so if
// only those on the left count, then each right side stays in one piece.
fn choose_banding(before: [Product], after: [Product], layout: Layout) -> Banding {
  claim result.layout == layout

  larger = if count_pairs(before) >= count_pairs(after) { before } else { after }
  var mask = u64.max_value()
  if larger.max_by(product => product.pairs()) is some(largest) and used_bits(largest.left) != 0 {
    mask = whole_fields(used_bits(largest.left), layout)
  }

  pairs = count_pairs(larger)
  cut_rows = count_cut_rows(before, mask) + count_cut_rows(after, mask)
  most = min(pairs / pairs_in_band, pairs / max(cut_rows * shortest_row, 1))

  // If every field's unit had a remainder of 1, all the terms of one degree would share a band.
  count = primes.last_where(prime => {
    prime <= most and (layout.fields == 1 or layout.unknown(1) % u64(prime) != 1)
  })

  Banding { layout, mask, count: count else 1 }
}

fn used_bits(terms: [WholeTerm]) -> u64 {
  var bits: u64 = 0
  for term in terms { bits |= term.monomial }
  bits
}

fn whole_fields(bits: Monomial, layout: Layout) -> u64 {
  var mask: u64 = 0
  for field in 0..layout.fields {
    if layout.exponent(bits, field) != 0 { mask |= layout.unknown(field) * layout.max_exponent() }
  }

  mask
}

// Counts the rows that would have a piece in every band.
fn count_cut_rows(products: [Product], mask: u64) -> Int {
  products.sum(product => {
    is_cut = (used_bits(product.left) & mask) != 0 and (used_bits(product.right) & mask) != 0
    if is_cut { min(product.left.size, product.right.size) } else { 0 }
  })
}

fn common_ratio_in_bands(
  before: [Product],
  after: [Product],
  banding: Banding,
  shares: Int,
) -> Ratio? {
  proved require all_have_room(before, banding.layout) and all_have_room(after, banding.layout)

  banded_before = before.map(product => BandedProduct(product, banding))
  banded_after = after.map(product => BandedProduct(product, banding))
  ratios = parallel.filled_by(shares, share => {
    var was = WholeTable(), now = WholeTable(), ratio: Ratio? = no_terms
    var band = share
    while band < banding.count and ratio is some(so_far) {
      collect_band(banded_before, band, banding, edit was)
      collect_band(banded_after, band, banding, edit now)
      ratio = ratio_of_terms(was, now.terms, so_far)
      band += shares
    }

    ratio
  })

  var common = no_terms
  for ratio in ratios {
    found = try ratio
    if not found.is_like(common) { return none }
    if common == no_terms { common = found }
  }

  common
}

inline fn Ratio.is_like(self, other: Ratio) -> Bool {
  i128(@before) * other.after == i128(@after) * other.before
}

// Returns none if the terms don't keep to the ratio of earlier bands, or to one of their own.
fn ratio_of_terms(before: WholeTable, after: [WholeTerm], so_far: Ratio) -> Ratio? {
  if before.terms.size != after.size { return none }
  first = after.first() else return so_far

  var ratio = so_far
  if ratio == no_terms {
    ratio = Ratio { before: before.numerator_of(first.monomial), after: first.numerator }
  }

  if ratio.before == 0 { return none }
  for at, term in after {
    // Lines that are written alike often give their terms in the same order.
    beside = before.terms[at]
    was = if beside.monomial == term.monomial {
      beside.numerator
    } else {
      before.numerator_of(term.monomial)
    }

    if not ratio.is_like(Ratio { before: was, after: term.numerator }) { return none }
  }

  ratio
}

// Terms in the order of their bands. `starts` says where each band begins, and where the last ends.
type Banded { terms: List<WholeTerm>, starts: List<u32> }

fn Banded.new(terms: [WholeTerm], banding: Banding) -> Banded {
  claim every layout: Layout {
    every field in 0..layout.fields {
      degree(result.terms, layout, field) <= degree(terms, layout, field)
    }
  }

  if (used_bits(terms) & banding.mask) == 0 {
    return Banded { terms, starts: [0, u32(terms.size)] }
  }

  bands = terms.map(term => u16(banding.band_of(term)))
  var starts = List<u32>.filled(banding.count + 1, 0)
  for band in bands { starts[band] += 1 }
  for band in 0..banding.count { starts[band + 1] += starts[band] }

  var sorted = List.filled(terms.size, whole_table.unit)
  for at, band in reverse bands {
    invariant every term in sorted { term == whole_table.unit or terms.has(term) }

    starts[band] -= 1
    sorted[starts[band]] = terms[at]
  }

  Banded { terms: sorted, starts }
}

fn Banded.band_count(self) -> Int { @starts.size - 1 }

inline fn Banded.band(self, band: Int) -> [WholeTerm] {
  if band < @band_count() { @terms[@starts[band]..@starts[band + 1]] } else { @terms[..0] }
}

// The outer side is the one with terms in fewer bands, and `outer_bands` lists those.
type BandedProduct { factor: Int, outer: Banded, outer_bands: List<Int>, inner: Banded }

fn BandedProduct.new(product: Product, banding: Banding) -> BandedProduct {
  claim if have_room(product.left, product.right, banding.layout) {
    have_room(result.outer.terms, result.inner.terms, banding.layout)
  }

  var outer = Banded(product.left, banding), inner = Banded(product.right, banding)
  if outer.occupied_bands().size > inner.occupied_bands().size { swap(edit outer, edit inner) }
  BandedProduct { factor: product.factor, outer_bands: outer.occupied_bands(), outer, inner }
}

fn Banded.occupied_bands(self) -> List<Int> {
  var found = List<Int>()
  for band in 0..@band_count() {
    if not @band(band).is_empty() { found.push(band) }
  }

  found
}

// Calls `visit` with each pair of lists whose product lies in the band.
inline fn each_piece(
  products: [BandedProduct],
  band: Int,
  count: Int,
  visit: fn(Int, [WholeTerm], [WholeTerm]),
) {
  for product in products {
    for outer in product.outer_bands {
      inner = if band >= outer { band - outer } else { band - outer + count }
      visit(product.factor, product.outer.band(outer), product.inner.band(inner))
    }
  }
}

fn collect_band(
  products: [BandedProduct],
  band: Int,
  banding: Banding,
  edit collected: WholeTable,
) {
  proved require every product in products {
    have_room(product.outer.terms, product.inner.terms, banding.layout)
  }

  var pairs = 0
  each_piece(products, band, banding.count, (_, a, b) => { pairs += a.size * b.size })
  collected.clear(pairs)
  each_piece(
    products,
    band,
    banding.count,
    (factor, a, b) => collected.add_product(factor, a, b, banding.layout),
  )
}
