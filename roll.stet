// Paints the cylinder over the next page. Its lower half shows the front of the sheet, wherever the
// upper half doesn't cover that with the back.

import math { pi }
import cpu/simd
import ./color { darken, mix, weight, weights }
import ./curves { table_index, table_steps }
import ./fold { Fold, one }
import ./lanes { Floats, Words, all, floats, lanes, least, most, words }
import ./paper { Places }
import ./patch { Spot }
import ./picture { Picture }
import ./shade
import ./shadow
import ./strip { Strip }
import ./tile { Stepper }

// Each stage of the work is done for this many tiles before the next begins. One tile's stages all
// wait for each other, and the paper that one asks for has arrived by the time that it's read.
const batch = 16

// The paper that the two halves of the cylinder hold under a tile.
type Layers { lower: Places, upper: Places }

// A fold's measures, in pixels.
type Cylinder { radius: F32, normal_x: F32, normal_y: F32 }

inline fn Cylinder.layers(self, axis_x: Floats, axis_y: Floats, entries: Words) -> Layers {
  lower = floats(k => @radius * curves.angle(entries[k]))
  upper = floats(k => @radius * F32(pi) - lower[k])
  Layers { lower: @past(axis_x, axis_y, lower), upper: @past(axis_x, axis_y, upper) }
}

inline fn Cylinder.past(self, axis_x: Floats, axis_y: Floats, arcs: Floats) -> Places {
  Places {
    x: floats(k => axis_x[k] + @normal_x * arcs[k]),
    y: floats(k => axis_y[k] + @normal_y * arcs[k]),
  }
}

// `next` is the same rows of the next page. Lanes that are off the roll keep what they have.
pub simd fn paint(
  edit rows: [u32],
  strip: Strip,
  fold: Fold,
  front: Picture,
  back: Picture,
  next: [u32],
) {
  simd.enable_gathers()
  if strip.curled.is_empty() { return }
  width = fold.sheet.width
  radius = F32(fold.radius) / F32(one)
  outline = u32(fold.radius + one / 2)
  steps_per_pixel = F32(table_steps) / radius
  cylinder = Cylinder {
    radius,
    normal_x: F32(fold.normal_x) / F32(one),
    normal_y: F32(fold.normal_y) / F32(one),
  }

  (flap_shadow, roll_shadow) = (shadow.of_flap(fold), shadow.of_roll(fold))

  var depths = Stepper.new(strip.depth, strip.curled)
  var across = Stepper.new(strip.axis.x, strip.curled)
  var down = Stepper.new(strip.axis.y, strip.curled)
  var entries = [[u32(0); lanes]; batch]
  var xs = [[u32(0); lanes]; batch]
  var ys = [[u32(0); lanes]; batch]
  var patches: [Int?; batch] = [none; batch], is_plain = [false; batch], is_bare = [false; batch]
  for first in strip.curled.start..strip.curled.end by batch * tile.side {
    count = min(batch, (strip.curled.end - first) / tile.side)
    for t in 0..count {
      depth = depths.after(t).lengths()
      entries[t] = words(k => curves.cylinder[table_index(depth[k] * steps_per_pixel)])
    }

    // A plain tile shows nothing but the back, and a bare one shows none of it.
    for t in 0..count {
      depth = depths.after(t).lengths()
      Layers { lower, upper } =
        cylinder.layers(across.after(t).lengths(), down.after(t).lengths(), entries[t])
      (on_back, on_front) = (upper.inset(fold.sheet), lower.inset(fold.sheet))
      is_plain[t] = all(
        k => (least(least(on_back[k], on_front[k]), radius - depth[k]) >= 0.5) & (depth[k] >= 0.0)
      )
      is_bare[t] = all(k => on_back[k] <= -0.5)
      if not is_bare[t] {
        spot = patch.locate(back, upper.behind(fold.sheet))
        patch.prefetch(back, spot)
        (xs[t], ys[t], patches[t]) = (spot.across, spot.down, spot.patch)
      }
    }

    for t in 0..count {
      column = first + t * tile.side
      var paper = [u32(0); lanes]
      if not is_bare[t] {
        spot = Spot { across: xs[t], down: ys[t], patch: patches[t] }
        paper = darken(patch.fetch(back, spot), weights(k => curves.outside_shade(entries[t][k])))
      }

      if not is_plain[t] {
        here = depths.after(t)
        depth = here.lengths()
        Layers { lower, upper } =
          cylinder.layers(across.after(t).lengths(), down.after(t).lengths(), entries[t])
        on_back = upper.cover(fold.sheet)
        if not all(k => on_back[k] == 256) {
          inside = shade.darkened(
            patch.sample(front, lower),
            flap_shadow,
            upper.squared_distance(fold.sheet),
          )
          paper =
            mix(darken(inside, weights(k => curves.inside_shade(entries[t][k]))), paper, on_back)
        }

        on_front = lower.cover(fold.sheet)
        shown = weights(k => min(on_front[k], weight(radius + 0.5 - depth[k])))
        if not all(k => shown[k] == 256) {
          under = tile.load(next, width, column - fold.sheet.left_edge())
          past_roll = floats(k => most(depth[k] - radius, 0.0))
          beside = lower.squared_distance(fold.sheet)
          squared = floats(k => beside[k] + past_roll[k] * past_roll[k])
          paper = mix(shade.darkened(under, roll_shadow, squared), paper, shown)
        }

        if not all(k => u32.wrap(here.values[k]) < outline) {
          around = tile.load(rows, 2 * width, column)
          paper = words(k => if u32.wrap(here.values[k]) < outline { paper[k] } else { around[k] })
        }
      }

      tile.prefetch_below(rows, 2 * width, column)
      tile.store(edit rows, 2 * width, column, paper)
    }

    (depths, across, down) = (depths.after(batch), across.after(batch), down.after(batch))
  }
}
