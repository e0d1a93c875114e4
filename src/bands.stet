// Compares two sums of products without ever holding all their terms.
//
// A monomial's band is its word's remainder by a prime. Multiplying monomials adds their words, and
// so their bands, which tells us the pairs of terms that make up any one band. Like terms are in
// the same band, so each can be collected and compared alone, in tables that stay in the cache.
import parallel
import ./monomial { Layout }
import ./powers { Product }
import ./whole_table { WholeTable, WholeTerm }

// The numerators that one monomial has in each sum, or two zeros if there are no terms.
pub data Ratio { before: Int, after: Int }

const no_terms = Ratio { before: 0, after: 0 }

// Each is about twice the last, and the powers of two have many different remainders by it.
const primes: List<Int> = [3, 5, 11, 19, 37, 59, 107, 227, 467, 1019, 2027, 4079]

// Bands are about this size, unless that would cut the products' rows shorter than `shortest_row`.
const pairs_in_band = 4096
const shortest_row = 8

// Less work than this isn't worth handing to another core.
const pairs_for_a_core = 128 * 1024
const most_shares = 8

// Returns none unless the two sums have the same monomials, and all their numerators are in one
// ratio.
pub fn common_ratio(before: [Product], after: [Product], layout: Layout) -> Ratio? {
  pairs = max(count_pairs(before), count_pairs(after))
  count = band_count(min(most_bands(before), most_bands(after)), pairs, layout)
  shares = (pairs / pairs_for_a_core).clamp(1, min(count, most_shares))
  common_ratio_in_bands(before, after, count, shares)
}

fn count_pairs(products: [Product]) -> Int {
  products.sum(each => each.left.size * each.right.size)
}

fn most_bands(products: [Product]) -> Int {
  rows = products.sum(each => min(each.left.size, each.right.size))
  pairs = count_pairs(products)
  if pairs <= pairs_in_band { Int.max_value() } else { pairs / (rows * shortest_row) }
}

// If every field's unit had a remainder of 1, all the terms of one degree would share a band.
fn band_count(most: Int, pairs: Int, layout: Layout) -> Int {
  primes.last_where(prime => {
    prime <= min(most, pairs / pairs_in_band)
      and (layout.fields == 1 or layout.unknown(1) % u64(prime) != 1)
  }) else 1
}

fn common_ratio_in_bands(before: [Product], after: [Product], count: Int, shares: Int) -> Ratio? {
  banded_before = before.map(product => BandedProduct(product, count))
  banded_after = after.map(product => BandedProduct(product, count))
  ratios = parallel.filled_by(shares, share => {
    var was = WholeTable(), now = WholeTable(), ratio: Ratio? = no_terms
    var band = share
    while band < count and ratio is some(so_far) {
      collect_band(banded_before, band, edit was)
      collect_band(banded_after, band, edit now)
      ratio = ratio_of_terms(was, now.terms, so_far)
      band += shares
    }

    ratio
  })

  var common = no_terms
  for ratio in ratios {
    found = try ratio
    if not found.is_like(common) { return none }
    if common == no_terms { common = found }
  }

  common
}

inline fn Ratio.is_like(self, other: Ratio) -> Bool {
  i128(@before) * other.after == i128(@after) * other.before
}

// Returns none if the terms don't keep to the ratio of earlier bands, or to one of their own.
fn ratio_of_terms(before: WholeTable, after: [WholeTerm], so_far: Ratio) -> Ratio? {
  if before.terms.size != after.size { return none }
  first = after.first() else return so_far

  var ratio = so_far
  if ratio == no_terms {
    ratio = Ratio { before: before.numerator_of(first.monomial), after: first.numerator }
  }

  if ratio.before == 0 { return none }
  for at, term in after {
    // Lines that are written alike often give their terms in the same order.
    beside = before.terms[at]
    was = if beside.monomial == term.monomial {
      beside.numerator
    } else {
      before.numerator_of(term.monomial)
    }

    if not ratio.is_like(Ratio { before: was, after: term.numerator }) { return none }
  }

  ratio
}

// The shorter side's terms have the factor in them. The longer side's are sorted by band, and
// `starts` says where each band begins, and where the last one ends.
type BandedProduct { shorter: List<(WholeTerm, Int)>, longer: List<WholeTerm>, starts: List<Int> }

fn BandedProduct.new(product: Product, count: Int) -> BandedProduct {
  (shorter, longer) = if product.left.size <= product.right.size {
    (product.left[..], product.right[..])
  } else {
    (product.right[..], product.left[..])
  }

  var starts = List.filled(count + 1, 0), sorted = List.filled(longer.size, whole_table.unit)
  for term in longer { starts[band_of(term, count)] += 1 }
  for band in 0..count { starts[band + 1] += starts[band] }
  for term in reverse longer {
    edit start = starts[band_of(term, count)]
    start -= 1
    sorted[start] = term
  }

  multipliers = shorter.map(term => {
    (WholeTerm { ..term, numerator: product.factor * term.numerator }, band_of(term, count))
  })

  BandedProduct { shorter: multipliers, longer: sorted, starts }
}

inline fn band_of(term: WholeTerm, count: Int) -> Int { Int(term.monomial % u64(count)) }

fn collect_band(products: [BandedProduct], band: Int, edit collected: WholeTable) {
  collected.clear()
  for product in products {
    count = product.starts.size - 1
    for (multiplier, own_band) in product.shorter {
      other = band - own_band + count * Int(band < own_band)
      collected.add_row(
        multiplier,
        product.longer[product.starts[other]..product.starts[other + 1]],
      )
    }
  }
}
