// Moves a corner by hand.

part of pagecurl

// Brings a corner as near to `finger` as the spine allows, picking it up or catching it if it isn't
// held yet. A landing page is caught only by its own corner, from past the spine. Any other drag
// lands it, and then goes on as it would with the book at rest.
pub fn Book.drag(edit self, corner: Corner, finger: Point) fails Refusal {
  spec before = old self
  spec lifted = before.lift?.corner else corner
  spec lands =
    before.is_landing() and not (corner == lifted and before.is_past_spine(corner, finger.x))

  claim succeeds
    == (finger.x.is_finite()
      and finger.y.is_finite()
      and if lands {
        has_sheet(@pages.size, before.spread_if(lands), corner)
      } else {
        corner == lifted and before.can_turn(corner)
      })

  claim if fails { identical(self, before) }
  claim if succeeds {
    @held_corner() == corner and @spread == before.spread_if(lands)
  }

  // A landing page never jumps back across the spine.
  claim if succeeds and before.is_landing() and @spread == before.spread {
    @lift?.corner == lifted and @progress() >= 0.5
  }

  // The corner is under any finger that it can reach, and never crosses the spine by itself.
  claim if succeeds and @sheet(corner).can_reach(finger) {
    @is_share_across(@progress(), corner, finger.x)
  }

  claim if succeeds and not @is_past_spine(corner, finger.x) { @progress() <= 0.5 }

  claim never panics

  if not (finger.x.is_finite() and finger.y.is_finite()) { fail :not_finite }

  spine = F64(@page_width)
  is_across = if corner.is_right { finger.x < spine } else { finger.x > spine }
  var landing = @landing_corner()
  if landing == corner and is_across { landing = none }  // It's caught.
  if landing is none and @lift is some(lift) and lift.corner != corner {
    fail :another_corner_is_lifted
  }

  held = Lift { corner, at: @sheet(corner).within_reach(finger) }
  if not @land_and_lift(landing, held) { fail :no_page_to_turn }
}
