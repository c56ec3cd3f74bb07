// Why two scans match as well whichever of them slides, and whichever is turned upside down.
part of likeness

proof fn same_lengths_same_area(
  a: [Span],
  b: [Span],
  shift: Int,
  c: [Span],
  d: [Span],
  other_shift: Int,
  parts: Int,
) {
  require min(a.size, b.size) == min(c.size, d.size)
  require every i in 0..min(a.size, b.size) {
    common_length(a[i], b[i], shift, parts) == common_length(c[i], d[i], other_shift, parts)
  }

  claim fine_area(a, b, shift, parts) == fine_area(c, d, other_shift, parts)
  decreases a.size + c.size

  size = max(a.size, c.size) - 1
  if size >= 0 {
    same_lengths_same_area(
      a[..min(a.size, size)],
      b,
      shift,
      c[..min(c.size, size)],
      d,
      other_shift,
      parts,
    )
  }
}

proof fn either_can_slide(a: [Span], b: [Span], shift: Int, parts: Int) {
  claim fine_area(b, a, shift, parts) == fine_area(a, b, -shift, parts)
  claim fine_area(b, upside_down(a), shift, parts) == fine_area(a, upside_down(b), shift, parts)

  // Sliding one down is the same as sliding the other up.
  same_lengths_same_area(b, a, shift, a, b, -shift, parts)

  // Turning both upside down as well reverses the slide again.
  same_lengths_same_area(b, upside_down(a), shift, a, upside_down(b), shift, parts)
}
