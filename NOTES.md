# Notes

## Rules that must always hold
1. The page never tears away from the spine, however far I drag its corner.
2. A page at rest is exactly my picture, pixel for pixel, whatever was done to it before.
3. The picture bends like paper: every pixel is drawn, from the part of the page that is really there.
4. If I copy only the changed area to the screen, the screen shows the whole frame, with nothing left over from the one before.
5. A corner that has barely moved barely shows the next page, whichever way my finger strays.
6. A page that I let go always comes to rest, whatever speed my pointer reports. It turns only if it's far enough over or moving fast enough, and never when I flick it back. Otherwise it falls back.
7. A page that falls back keeps the surprise, whether I let it go or put it back. It opens no farther on the way, and settles with no snap at the end.
8. No turn is lost. A page that's landing stays turned when I reach for the next one, and with animation off, every turn that's accepted turns one page.
9. A call changes only what it's for, and one that's refused changes nothing. The book moves by one sheet for each turning page that lands, or to the spread that I open it at, and at no other time. A new picture changes that one page, and never moves the paper.
10. No time that my clock gives stops the story, or moves a page away from its goal.
11. A peek never turns the page by itself. Once it has stopped, it stays perfectly still, however long the children guess.
12. A click never makes the paper jump, except to finish a landing or to open at a spread.
13. Asking again for the turn or the peek that's under way never makes it end later.

## Other rules
- The position that decides a release is the nearest point to the finger that the paper can reach. When the paper is taut against the spine, the drawn corner trails that point by up to half a turn of the roll, so that the roll keeps its shape. So a page can turn while its corner is drawn short of the threshold. A page that falls back goes home from where it's drawn.
- A finger below the book counts as level with its bottom edge while a bottom corner is held, and one above it as level with its top edge while a top corner is.
- A finger that's right over the spine puts the corner exactly halfway across, even from out of the paper's reach. It isn't past the spine, so it doesn't catch a landing page.
- A corner that's caught in mid-glide jumps to the finger, and its turn is decided again at the next release.
- A page that's put back falls as if it were let go there at speed 0, whatever the thresholds.
- A negative time isn't taken off later times.
- A turn or a peek sets off from a standstill, whatever speed the page had, stops gently, and is halfway there at half its time. That may be longer than `turn_time`. If the drawn corner was trailing, it catches up little by little on the way.
- A peek's corner goes in a straight line, and stops in from its own top or bottom edge by a quarter of its distance across. It's then drawn as a drag to that point is. A turn's corner swings in from its edge, as that of a page that's let go does.
- A page is peeking from the call on. It isn't at rest, held or landing, it has no outcome, and `release` does nothing to it.
- A peek to where the corner has already stopped moves nothing, but is under way for its whole time.
- Shadows fade as the roll's radius goes under 0.02 page widths, so that none pops in or out. The roll itself is shaded at any roundness, even when it's only a crease.
- Shading changes a pixel's three low bytes, and never its alpha. Pages don't show through each other, whatever their alpha.
- Until the first draw, every pixel of the frame is 0.
- The changed area's edges are on multiples of four pixels, or on the frame's. It's the whole frame on the first draw, and when the book is at another spread than at the last draw.
- A new picture for an open page costs that page's half of the frame, even under a curl, and even if it's the same as the old one. One for the back of a lifted page costs the area of the lifted paper and its shadows. One for the page under it costs the part of its half that the curl has reached.
