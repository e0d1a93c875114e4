// Compares two sums of products without ever holding all their terms.
//
// A monomial's band is the remainder, by a prime, of some fields of its word. Multiplying monomials
// adds their words, and so their bands, which tells us the pairs of terms that make up any one
// band. Like terms are in the same band, so each can be collected and compared alone, in tables
// that stay in the cache.
part proofs/bands

import parallel
import ./monomial { Layout, Monomial }
import ./powers { Product, all_have_room, numerator_in_products }
import ./whole_table { WholeTable }
import ./whole_terms {
  WholeTerm, have_room, is_collected, numerator_in, numerator_in_product, numerator_in_row,
}

// The numerators that one monomial has in each sum, or two zeros if there are no terms.
pub data Ratio { before: Int, after: Int }

const no_terms = Ratio { before: 0, after: 0 }

// Each is about twice the last, and the powers of two have many different remainders by it.
const primes: List<Int> = [3, 5, 11, 19, 37, 59, 107, 227, 467, 1019, 2027, 4079]

// Bands are about this size, unless that would cut the products' rows shorter than `shortest_row`.
const pairs_in_band = 1024
const shortest_row = 32

// Less work than this isn't worth handing to another core.
const pairs_for_a_core = 128 * 1024
const most_shares = 8

// The mask has all the bits of the fields that count.
type Banding { layout: Layout, mask: u64, count: Int }
  claim @count >= 1 and @layout.is_whole_fields(@mask)

inline fn Banding.band_of(self, key: Monomial) -> Int {
  claim 0 <= result < @count

  Int((key & @mask) % u64(@count))
}

// Returns the band that `band` has to be multiplied by to give `product`.
inline fn Banding.quotient(self, product: Int, band: Int) -> Int {
  if product >= band { product - band } else { product - band + @count }
}

// Whether one monomial's two numerators are in this ratio, and neither is zero without the other.
pub spec fn Ratio.fits(self, before: Int, after: Int) -> Bool {
  if @before == 0 or @after == 0 {
    before == 0 and after == 0
  } else {
    before * @after == after * @before
  }
}

pub spec fn Ratio.is_common_to(self, before: [Product], after: [Product]) -> Bool {
  @is_found_in(before, after) and every key: Monomial {
    @fits(numerator_in_products(before, key), numerator_in_products(after, key))
  }
}

pub spec fn Ratio.is_found_in(self, before: [Product], after: [Product]) -> Bool {
  self == no_terms
    or (@before != 0 and @after != 0 and any key: Monomial {
      numerator_in_products(before, key) == @before and numerator_in_products(after, key) == @after
    })
}

// Returns none unless the two sums have the same monomials, and all their numerators are in one
// ratio.
pub fn common_ratio(before: [Product], after: [Product], layout: Layout) -> Ratio? {
  proved require all_have_room(before, layout) and all_have_room(after, layout)
  claim if result is some(ratio) { ratio.is_common_to(before, after) }

  pairs = max(count_pairs(before), count_pairs(after))
  banding = choose_banding(before, after, layout)
  shares = (pairs / pairs_for_a_core).clamp(1, min(banding.count, most_shares))
  common_ratio_in_bands(before, after, banding, shares)
}

// Returns the collected terms in no particular order.
pub fn all_terms(products: [Product], layout: Layout) -> List<WholeTerm> {
  proved require all_have_room(products, layout)
  claim is_collected(result) and every key: Monomial {
    numerator_in(result, key) == numerator_in_products(products, key)
  }

  banding = choose_banding(products, [], layout)
  banded = BandedSum(products, banding)
  var terms = List<WholeTerm>(), collected = WholeTable()
  for band in 0..banding.count {
    invariant is_collected(terms) and every term in terms { banding.band_of(term.monomial) < band }
    invariant every key: Monomial {
      numerator_in(terms, key)
        == if banding.band_of(key) < band { numerator_in_products(products, key) } else { 0 }
    }

    banded.collect_band(band, banding, edit collected)
    proof whole_terms.has_own_numerators(collected.terms)
    terms.extend(collected.terms)
  }

  terms
}

fn count_pairs(products: [Product]) -> Int { products.sum(product => product.pairs()) }

// Any banding gives the same answer. The two sides of a power's products share no unknown, so if
// only those on the left count, then each right side stays in one piece.
fn choose_banding(before: [Product], after: [Product], layout: Layout) -> Banding {
  claim result.layout == layout

  larger = if count_pairs(before) >= count_pairs(after) { before } else { after }
  var mask = u64.max_value()
  if larger.max_by(product => product.pairs()) is some(largest) and used_bits(largest.left) != 0 {
    mask = whole_fields(used_bits(largest.left), layout)
  }

  pairs = count_pairs(larger)
  cut_rows = count_cut_rows(before, mask) + count_cut_rows(after, mask)
  most = min(pairs / pairs_in_band, pairs / max(cut_rows * shortest_row, 1))

  // If every unknown's word had a remainder of 1, all the terms of one degree would share a band.
  count = primes.last_where(prime => {
    prime <= most and (layout.fields == 1 or layout.unknown(1) % u64(prime) != 1)
  })

  Banding { layout, mask, count: count else 1 }
}

fn used_bits(terms: [WholeTerm]) -> u64 {
  claim every term in terms { (term.monomial & ~result) == 0 }

  var bits: u64 = 0
  for term in terms { bits |= term.monomial }

  bits
}

fn whole_fields(bits: Monomial, layout: Layout) -> u64 {
  claim layout.is_whole_fields(result)

  var mask: u64 = 0
  for field in 0..layout.fields {
    if layout.exponent(bits, field) != 0 { mask = layout.with_field(mask, field) }
  }

  mask
}

// Counts the rows that would have a piece in every band.
fn count_cut_rows(products: [Product], mask: u64) -> Int {
  products.sum(product => {
    is_cut = (used_bits(product.left) & mask) != 0 and (used_bits(product.right) & mask) != 0
    if is_cut { min(product.left.size, product.right.size) } else { 0 }
  })
}

fn common_ratio_in_bands(
  before: [Product],
  after: [Product],
  banding: Banding,
  shares: Int,
) -> Ratio? {
  require shares >= 1
  proved require all_have_room(before, banding.layout) and all_have_room(after, banding.layout)
  claim if result is some(ratio) { ratio.is_common_to(before, after) }

  (banded_before, banded_after) = (BandedSum(before, banding), BandedSum(after, banding))
  ratios = parallel.filled_by(
    shares,
    share => ratio_in_share(banded_before, banded_after, banding, share, shares),
  )

  var common = no_terms
  for share, ratio in ratios {
    invariant common.is_found_in(before, after)
    invariant every key: Monomial {
      if banding.band_of(key) % shares < share {
        common.fits(numerator_in_products(before, key), numerator_in_products(after, key))
      }
    }

    found = try ratio
    if not found.is_like(common) { return none }
    prove every key: Monomial {
      if banding.band_of(key) % shares == share and common != no_terms {
        common.fits(numerator_in_products(before, key), numerator_in_products(after, key))
      }
    } by {
      like_ratio_fits(
        common,
        found,
        numerator_in_products(before, key),
        numerator_in_products(after, key),
      )
    }

    if common == no_terms { common = found }
  }

  common
}

// Compares the bands whose remainder by `shares` is `share`.
fn ratio_in_share(
  before: BandedSum,
  after: BandedSum,
  banding: Banding,
  share: Int,
  shares: Int,
) -> Ratio? {
  proved require 0 <= share < shares and before.is_cut_by(banding) and after.is_cut_by(banding)
  claim if result is some(ratio) {
    ratio.is_found_in(before.source, after.source) and every key: Monomial {
      if banding.band_of(key) % shares == share {
        ratio.fits(before.numerator(key), after.numerator(key))
      }
    }
  }

  var was = WholeTable(), now = WholeTable(), ratio = no_terms, band = share
  while band < banding.count {
    invariant band >= 0
      and band % shares == share
      and ratio.is_found_in(before.source, after.source)
    invariant every key: Monomial {
      if banding.band_of(key) % shares == share and banding.band_of(key) < band {
        ratio.fits(before.numerator(key), after.numerator(key))
      }
    }

    before.collect_band(band, banding, edit was)
    after.collect_band(band, banding, edit now)
    ratio = try ratio_of_terms(was, now.terms, ratio)
    proof next_in_share(band, shares)
    band += shares
  }

  ratio
}

inline fn Ratio.is_like(self, other: Ratio) -> Bool {
  i128(@before) * other.after == i128(@after) * other.before
}

// Returns none if the terms don't keep to the ratio of earlier bands, or to one of their own.
fn ratio_of_terms(before: WholeTable, after: [WholeTerm], so_far: Ratio) -> Ratio? {
  proved require is_collected(after) and (so_far.before == 0) == (so_far.after == 0)
  claim if result is some(ratio) {
    every key: Monomial {
      ratio.fits(numerator_in(before.terms, key), numerator_in(after, key))
    }
  }

  claim if result is some(ratio) and ratio != so_far {
    so_far == no_terms and ratio.before != 0 and ratio.after != 0 and any key: Monomial {
      numerator_in(before.terms, key) == ratio.before and numerator_in(after, key) == ratio.after
    }
  }

  proof whole_terms.has_own_numerators(before.terms)
  proof whole_terms.has_own_numerators(after)
  if before.terms.size != after.size { return none }
  first = after.first() else return so_far

  var ratio = so_far
  if ratio == no_terms {
    ratio = Ratio { before: before.numerator_of(first.monomial), after: first.numerator }
  }

  if ratio.before == 0 { return none }
  for at, term in after {
    invariant every done in 0..at {
      ratio.fits(numerator_in(before.terms, after[done].monomial), after[done].numerator)
    }

    // Lines that are written alike often give their terms in the same order.
    beside = before.terms[at]
    was = if beside.monomial == term.monomial {
      beside.numerator
    } else {
      before.numerator_of(term.monomial)
    }

    if not ratio.is_like(Ratio { before: was, after: term.numerator }) { return none }
  }

  proof whole_terms.counts_decide(after, before.terms)
  ratio
}

// Terms in the order of their bands. `starts` says where each band begins, and where the last ends.
type Banded { terms: List<WholeTerm>, starts: List<u32>, source: ProofOnly<List<WholeTerm>> }

fn Banded.new(terms: [WholeTerm], banding: Banding) -> Banded {
  claim result.source == terms and result.is_cut_by(banding)

  if (used_bits(terms) & banding.mask) == 0 {
    prove every term in terms { (term.monomial & banding.mask) == 0 }
    return Banded { terms, starts: [0, u32(terms.size)], source: proof_only(terms) }
  }

  bands = terms.map(term => u16(banding.band_of(term.monomial)))
  var starts = List<u32>.filled(banding.count + 1, 0)
  for band in bands { starts[band] += 1 }

  proof bands_follow_each_other(terms, banding)
  for band in 0..banding.count {
    invariant every each_band in 0..=banding.count {
      starts[each_band]
        == banding.terms_in(terms, each_band).size
          + if each_band <= band { banding.start(terms, each_band) } else { 0 }
    }

    starts[band + 1] += starts[band]
  }

  var sorted = List.filled(terms.size, whole_terms.one)
  for at, band in reverse bands {
    invariant every each_band in 0..=banding.count {
      starts[each_band] == banding.place(terms, each_band, at)
    }

    invariant every done in at..terms.size { is_placed(sorted, terms, done, banding) }

    proof takes_own_place(terms, at, banding)
    starts[band] -= 1
    sorted[starts[band]] = terms[at]
  }

  prove every band in 0..banding.count {
    sorted[banding.start(terms, band)..banding.start(terms, band + 1)]
      == banding.terms_in(terms, band)
  } by {
    placed_terms_make_band(sorted, terms, band, terms.size, banding)
  }

  Banded { terms: sorted, starts, source: proof_only(terms) }
}

fn Banded.band_count(self) -> Int { @starts.size - 1 }

inline fn Banded.band(self, band: Int) -> [WholeTerm] {
  claim every banding: Banding {
    if @is_cut_by(banding) and 0 <= band < banding.count {
      result == banding.terms_in(@source, band)
    }
  }

  if band < @band_count() { @terms[@starts[band]..@starts[band + 1]] } else { @terms[..0] }
}

// The outer side is the one with terms in fewer bands, and `outer_bands` lists those.
type BandedProduct { factor: Int, outer: Banded, outer_bands: List<Int>, inner: Banded }

fn BandedProduct.new(product: Product, banding: Banding) -> BandedProduct {
  proved require have_room(product.left, product.right, banding.layout)
  claim result.is_cut_by(banding)
    and every key: Monomial { result.numerator(key) == product.numerator(key) }

  proof whole_terms.product_commutes(product.left, product.right)
  var outer = Banded(product.left, banding), inner = Banded(product.right, banding)
  if outer.occupied_bands(banding).size > inner.occupied_bands(banding).size {
    swap(edit outer, edit inner)
  }

  BandedProduct { factor: product.factor, outer_bands: outer.occupied_bands(banding), outer, inner }
}

fn Banded.occupied_bands(self, banding: Banding) -> List<Int> {
  proved require @is_cut_by(banding)
  claim banding.are_bands_of(result, @source, banding.count)

  var found = List<Int>()
  for band in 0..@band_count() {
    if not @band(band).is_empty() { found.push(band) }
  }

  prove every term in @source { banding.band_of(term.monomial) < @starts.size - 1 } by {
    prove banding.terms_in(@source, banding.band_of(term.monomial)).has(term)
  }

  found
}

// Counts the pairs of terms whose product lies in the band.
fn BandedProduct.pairs_in(self, band: Int, banding: Banding) -> Int {
  @outer_bands.sum(
    outer => @outer.band(outer).size * @inner.band(banding.quotient(band, outer)).size
  )
}

fn BandedProduct.add_band(self, band: Int, banding: Banding, edit collected: WholeTable) {
  proved require @is_cut_by(banding) and 0 <= band < banding.count
  claim every key: Monomial {
    numerator_in(collected.terms, key)
      == numerator_in(old collected.terms, key)
        + if banding.band_of(key) == band { @numerator(key) } else { 0 }
  }

  for at, outer in @outer_bands {
    invariant every key: Monomial {
      numerator_in(collected.terms, key)
        == numerator_in(old collected.terms, key)
          + if banding.band_of(key) == band {
            @factor * numerator_from(@outer_bands[..at], @outer.source, @inner.source, key, banding)
          } else {
            0
          }
    }

    proof piece_is_in_band(@outer.source, @inner.source, outer, band, banding)
    collected.add_product(
      @factor,
      @outer.band(outer),
      @inner.band(banding.quotient(band, outer)),
      banding.layout,
    )
  }

  proof pieces_add_up(@outer_bands, @outer.source, @inner.source, banding)
}

type BandedSum { products: List<BandedProduct>, source: ProofOnly<List<Product>> }

fn BandedSum.new(products: [Product], banding: Banding) -> BandedSum {
  proved require all_have_room(products, banding.layout)
  claim result.source == products and result.is_cut_by(banding)

  BandedSum {
    products: products.map(product => BandedProduct(product, banding)),
    source: proof_only(products),
  }
}

fn BandedSum.collect_band(self, band: Int, banding: Banding, edit collected: WholeTable) {
  proved require @is_cut_by(banding) and 0 <= band < banding.count
  claim every key: Monomial {
    numerator_in(collected.terms, key)
      == if banding.band_of(key) == band { @numerator(key) } else { 0 }
  }

  collected.clear(@products.sum(product => product.pairs_in(band, banding)))
  for at, product in @products {
    invariant every key: Monomial {
      numerator_in(collected.terms, key)
        == if banding.band_of(key) == band { numerator_in_products(@source[..at], key) } else { 0 }
    }

    product.add_band(band, banding, edit collected)
  }
}
