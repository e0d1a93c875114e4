// Scaling each part scales their sum.
part of factored

proof fn powers_scale(scaled: [Power], parts: [Power], factor: Int, point: Point) {
  require scaled.size == parts.size,
    every at in 0..parts.size { scaled[at].value(point) == factor * parts[at].value(point) }
  decreases parts.size
  claim value_of_powers(scaled, point) == factor * value_of_powers(parts, point)

  if parts.size > 0 {
    powers_scale(scaled[..parts.size - 1], parts[..parts.size - 1], factor, point)
  }
}

proof fn products_scale(scaled: [Product], parts: [Product], factor: Int, point: Point) {
  require scaled.size == parts.size,
    every at in 0..parts.size { scaled[at].value(point) == factor * parts[at].value(point) }
  decreases parts.size
  claim value_of_products(scaled, point) == factor * value_of_products(parts, point)

  if parts.size > 0 {
    products_scale(scaled[..parts.size - 1], parts[..parts.size - 1], factor, point)
  }
}
