# Notes

## Open questions about the spec
- **Is exchanging the two sides a rearrangement or a scaling by -1?** The collected terms can't tell
  the two apart. It's called a rearrangement, since moving every term across does the same.
- **Should roots, and division by an unknown, be understood?** Both are common in the sources, but
  neither expands into terms with whole exponents. Such a line is reported as not checked.
- **How large is "too large to hold"?** A numerator or a denominator may reach 2^63 - 1. The unknowns
  of a problem share one 64-bit word equally, so the largest exponent depends on how many there are.

## Rules that must always hold
1. Two lines are called equivalent only when their collected terms agree exactly, up to one nonzero
   factor.
2. An unexplained step is never declared false, and I'm shown every term that differs.
3. An exponent that's too large is reported, and never spills into another unknown's.
4. A fraction is exact or is reported as too large. It's never rounded or wrapped.
5. A canceled term is removed at once, and no other term is lost with it.
6. A line that couldn't be read or expanded is reported, and never passes for a checked one.
