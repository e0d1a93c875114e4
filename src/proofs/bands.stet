// Why a sum of products can be collected a band at a time.
part of bands

spec fn Banding.terms_in(self, terms: [WholeTerm], band: Int) -> [WholeTerm] {
  terms.filter(term => @band_of(term.monomial) == band)
}

// The list is in rising order, and has each band below `end` that has any of the terms.
spec fn Banding.are_bands_of(self, bands: [Int], terms: [WholeTerm], end: Int) -> Bool {
  (every band in bands { 0 <= band < end })
    and (every j in 0..bands.size {
      every i in 0..j { bands[i] < bands[j] }
    })
    and every term in terms {
      @band_of(term.monomial) >= end or bands.has(@band_of(term.monomial))
    }
}

spec fn Banded.is_cut_by(self, banding: Banding) -> Bool {
  1 <= @starts.size <= banding.count + 1 and every band in 0..banding.count {
    if band + 1 < @starts.size {
      @starts[band] <= @starts[band + 1] <= @terms.size
        and @terms[@starts[band]..@starts[band + 1]] == banding.terms_in(@source, band)
    } else {
      banding.terms_in(@source, band).size == 0
    }
  }
}

spec fn BandedProduct.is_cut_by(self, banding: Banding) -> Bool {
  @outer.is_cut_by(banding)
    and @inner.is_cut_by(banding)
    and banding.are_bands_of(@outer_bands, @outer.source, banding.count)
    and have_room(@outer.source, @inner.source, banding.layout)
}

spec fn BandedProduct.numerator(self, key: Monomial) -> Int {
  @factor * numerator_in_product(@outer.source, @inner.source, key)
}

spec fn BandedSum.is_cut_by(self, banding: Banding) -> Bool {
  @products.size == @source.size and every at in 0..@products.size {
    @products[at].is_cut_by(banding)
      and every key: Monomial { @products[at].numerator(key) == @source[at].numerator(key) }
  }
}

spec fn BandedSum.numerator(self, key: Monomial) -> Int { numerator_in_products(@source, key) }

// Sorting by band. A term's place is after the earlier bands, and the earlier terms of its own.

spec fn Banding.start(self, terms: [WholeTerm], band: Int) -> Int {
  terms.count(term => @band_of(term.monomial) < band)
}

spec fn Banding.place(self, terms: [WholeTerm], band: Int, at: Int) -> Int {
  require 0 <= at <= terms.size

  @start(terms, band) + @terms_in(terms[..at], band).size
}

spec fn is_placed(sorted: [WholeTerm], terms: [WholeTerm], at: Int, banding: Banding) -> Bool {
  0 <= at < terms.size
    and sorted.get(banding.place(terms, banding.band_of(terms[at].monomial), at)) == terms[at]
}

proof fn bands_follow_each_other(terms: [WholeTerm], banding: Banding) {
  decreases terms.size
  claim banding.start(terms, 0) == 0
  claim every band in 0..=banding.count {
    banding.start(terms, band + 1)
      == banding.start(terms, band) + banding.terms_in(terms, band).size
  }

  if terms.size > 0 { bands_follow_each_other(terms[..terms.size - 1], banding) }
}

proof fn takes_own_place(terms: [WholeTerm], at: Int, banding: Banding) {
  require 0 <= at < terms.size
  claim every later in at + 1..terms.size {
    banding.place(terms, banding.band_of(terms[later].monomial), later)
      != banding.place(terms, banding.band_of(terms[at].monomial), at)
  } by {
    (own, other) = (banding.band_of(terms[at].monomial), banding.band_of(terms[later].monomial))
    bands_follow_each_other(terms, banding)
    places_rise(terms, own, at, later, banding)
    places_rise(terms, own, at, terms.size, banding)
    places_rise(terms, other, later, terms.size, banding)
  }
}

proof fn places_rise(terms: [WholeTerm], band: Int, at: Int, later: Int, banding: Banding) {
  require 0 <= at < later <= terms.size, banding.band_of(terms[at].monomial) == band
  decreases later
  claim banding.terms_in(terms[..at], band).size < banding.terms_in(terms[..later], band).size

  if later > at + 1 { places_rise(terms, band, at, later - 1, banding) }
}

proof fn placed_terms_make_band(
  sorted: [WholeTerm],
  terms: [WholeTerm],
  band: Int,
  count: Int,
  banding: Banding,
) {
  require 0 <= count <= terms.size,
    sorted.size == terms.size,
    every at in 0..terms.size { is_placed(sorted, terms, at, banding) }
  decreases count
  claim banding.place(terms, band, count) <= sorted.size
    and sorted[banding.start(terms, band)..banding.place(terms, band, count)]
      == banding.terms_in(terms[..count], band)

  if count > 0 {
    placed_terms_make_band(sorted, terms, band, count - 1, banding)
  }
}

// Multiplying by band.

proof fn bands_add(a: Monomial, b: Monomial, band: Int, banding: Banding) {
  require banding.layout.has_room_for(a, b), a + b <= u64.max_value(), 0 <= band < banding.count
  claim (banding.band_of(a +% b) == band)
    == (banding.band_of(b) == banding.quotient(band, banding.band_of(a)))

  monomial.masked_fields_add(banding.layout, a, b, banding.mask)
  prove banding.band_of(a +% b) == (banding.band_of(a) + banding.band_of(b)) % banding.count
}

proof fn row_is_in_band(
  first: Monomial,
  row: [WholeTerm],
  band: Int,
  key: Monomial,
  banding: Banding,
) {
  require 0 <= band < banding.count,
    every term in row { banding.layout.has_room_for(first, term.monomial) }
  decreases row.size
  claim numerator_in_row(
    first,
    banding.terms_in(row, banding.quotient(band, banding.band_of(first))),
    key,
  ) == if banding.band_of(key) == band { numerator_in_row(first, row, key) } else { 0 }

  if row.last() is some(last) {
    row_is_in_band(first, row[..row.size - 1], band, key, banding)
    if first + last.monomial == key { bands_add(first, last.monomial, band, banding) }
  }
}

// Multiplying one band of `a` by the matching band of `b` gives all its products that are in
// `band`.
proof fn piece_is_in_band(a: [WholeTerm], b: [WholeTerm], outer: Int, band: Int, banding: Banding) {
  spec piece = banding.terms_in(a, outer)
  spec matching = banding.terms_in(b, banding.quotient(band, outer))

  require have_room(a, b, banding.layout), 0 <= band < banding.count, 0 <= outer < banding.count

  claim have_room(piece, matching, banding.layout)
  claim every key: Monomial {
    numerator_in_product(piece, matching, key)
      == if banding.band_of(key) == band { numerator_in_product(piece, b, key) } else { 0 }
  } by {
    prove every term in piece {
      numerator_in_row(term.monomial, matching, key)
        == if banding.band_of(key) == band { numerator_in_row(term.monomial, b, key) } else { 0 }
    } by {
      row_is_in_band(term.monomial, b, band, key, banding)
    }
  }
}

// What the terms of `a` in these bands give, when they're multiplied by `b`.
spec fn numerator_from(
  bands: [Int],
  a: [WholeTerm],
  b: [WholeTerm],
  key: Monomial,
  banding: Banding,
) -> Int {
  bands.sum(band => numerator_in_product(banding.terms_in(a, band), b, key))
}

proof fn pieces_add_up(bands: [Int], a: [WholeTerm], b: [WholeTerm], banding: Banding) {
  require banding.are_bands_of(bands, a, banding.count)
  claim every key: Monomial {
    numerator_from(bands, a, b, key, banding) == numerator_in_product(a, b, key)
  } by {
    first_pieces_add_up(bands, a, b, key, banding)
  }
}

proof fn first_pieces_add_up(
  bands: [Int],
  a: [WholeTerm],
  b: [WholeTerm],
  key: Monomial,
  banding: Banding,
) {
  require every j in 0..bands.size {
    every i in 0..j { bands[i] < bands[j] }
  }

  decreases bands.size
  claim numerator_from(bands, a, b, key, banding)
    == a.sum(term => if bands.has(banding.band_of(term.monomial)) {
      term.numerator * numerator_in_row(term.monomial, b, key)
    } else {
      0
    })

  if bands.last() is some(last) {
    first_pieces_add_up(bands[..bands.size - 1], a, b, key, banding)
  }
}

// Sharing the bands among cores.

proof fn next_in_share(band: Int, shares: Int) {
  require band >= 0, shares > 0
  claim (band + shares) % shares == band % shares
  claim every between in band + 1..band + shares { between % shares != band % shares }
}

proof fn like_ratio_fits(ratio: Ratio, other: Ratio, before: Int, after: Int) {
  require ratio.before != 0, ratio.after != 0, other.is_like(ratio), other.fits(before, after)
  claim ratio.fits(before, after)
}
