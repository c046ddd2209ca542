// The inner loops, which each paint one kind of span.

import cpu/simd
import ./block { Lengths, Pixels, Weight, lanes, mix, repaint, sample, steps, weight }
import ./picture { Picture }
import ./ramp { Span }
import ./row { Track }

// Paints a span that the flap covers completely.
pub simd fn flap(edit out: [u32], span: Span, track: Track, back: Picture) {
  simd.enable_gathers()
  repaint(
    edit out,
    span,
    (column, _) => sample_back(back, steps(track.x, column), steps(track.y, column)),
  )
}

// Blends the flap's edge into what's already there.
pub simd fn flap_edge(edit out: [u32], span: Span, track: Track, back: Picture) {
  simd.enable_gathers()
  repaint(edit out, span, (column, under) => {
    x = steps(track.x, column)
    y = steps(track.y, column)
    var pixels = sample_back(back, x, y)
    for k in 0..lanes {
      pixels[k] = mix(under[k], pixels[k], cover(back, x[k], y[k]))
    }

    pixels
  })
}

// Reads what's printed behind the given positions on the front.
inline fn sample_back(back: Picture, x: Lengths, y: Lengths) -> Pixels {
  var mirrored = [F32(0); lanes]
  for k in 0..lanes { mirrored[k] = F32(back.width) - x[k] }
  sample(back, mirrored, y)
}

// How much of a pixel is on the page, if its center is at (x, y).
inline fn cover(page: Picture, x: F32, y: F32) -> Weight {
  inside = least(least(x, F32(page.width) - x), least(y, F32(page.height) - y))
  weight(inside + 0.5)
}

// Unlike `min`, this has no case for NaN, so it's one instruction.
inline fn least(a: F32, b: F32) -> F32 {
  if a < b { a } else { b }
}
