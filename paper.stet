// Says what paper there is at the places that a tile shows.

import ./color { Weights, weight, weights }
import ./lanes { Floats, floats, least, most }
import ./sheet { Sheet }

// Places on the front of the turning page, in pixels.
pub data Places { x: Floats, y: Floats }

// Where the same places are on the back.
pub inline fn Places.behind(self, page: Sheet) -> Places {
  Places { x: floats(k => F32(page.width) - @x[k]), y: @y }
}

// How much of a pixel is on the page, if its center is at each place.
pub inline fn Places.cover(self, page: Sheet) -> Weights {
  within = @inset(page)
  weights(k => weight(within[k] + 0.5))
}

// How far inside the page's nearest edge each place is.
pub inline fn Places.inset(self, page: Sheet) -> Floats {
  (width, height) = (F32(page.width), F32(page.height))
  floats(k => least(least(@x[k], width - @x[k]), least(@y[k], height - @y[k])))
}

// The square of each place's distance from the page.
pub inline fn Places.squared_distance(self, page: Sheet) -> Floats {
  (width, height) = (F32(page.width), F32(page.height))
  floats(k => {
    across = @x[k] - least(most(@x[k], 0.0), width)
    down = @y[k] - least(most(@y[k], 0.0), height)
    across * across + down * down
  })
}
