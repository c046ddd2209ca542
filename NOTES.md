# Notes

## Rules that must always hold
1. The page never tears away from the spine, however far I drag its corner.
2. A page at rest is exactly my picture, pixel for pixel, whatever was done to it before.
3. When I let go, the page turns only if it's far enough over or moving fast enough, and never when I flick it back. Otherwise it falls back, and the surprise is kept: it opens no farther on the way. Nor does a page that I put back.
4. A page that I let go always comes to rest, whatever speed my pointer reports, and the book moves by one sheet at most.
5. If I copy only the changed area to the screen, the screen shows the whole frame, with nothing left over from the one before.
6. The picture bends like paper: every pixel is drawn, from the part of the page that is really there.
7. A corner that has barely moved barely shows the next page, whichever way my finger strays.
8. A page that falls back settles, with no snap at the end.
9. A page that's all but down stays turned when I reach for the next one.
10. The book moves by one sheet for each turning page that lands, or to the spread that I open it at, and at no other time. A call that's refused changes nothing.
11. No time that my clock gives stops the story, or moves a page away from its goal.
12. A peek never turns the page by itself. Once it has stopped, it stays perfectly still, however long the children guess.
13. A click never makes the paper jump, except to finish a landing or to open at a spread.
14. Changing a picture never moves the paper or loses my place.
15. Changing a picture changes that one page and no other, and if it's refused it changes nothing.
16. Asking again for the turn or the peek that's under way never makes it end later.
17. With animation off, every turn that's accepted turns one page.

## Other rules
- A position or a speed that's exactly at its threshold doesn't turn the page, and a speed toward home that's exactly at it doesn't cancel a turn. Only speed across the book counts.
- The position that counts is the nearest point to the finger that the paper can reach. When the paper is taut against the spine, the drawn corner trails that point by up to half a turn of the roll, so that the roll keeps its shape. So a page can turn while its corner is drawn short of the threshold. A page that falls back goes home from where it's drawn.
- A finger that's right over the spine puts the corner exactly halfway across, even from out of the paper's reach.
- The first and last pages are fixed to the covers, so the book never closes.
- A corner that's caught in mid-glide jumps to the finger, and its turn is decided again at the next release.
- A turning page with no time left is landing like any other, so a hand can still catch it from past the spine, and opening at a spread forgets it.
- A turn or a peek that takes a page over sets off from a standstill, whatever speed the page had. If the drawn corner was trailing, it catches up little by little on the way.
- A peek's corner goes in a straight line. A turn's swings in from its edge, as that of a page that's let go does.
- A peek to where the corner has already stopped moves nothing, but is under way for its whole time.
- Shadows fade as the roll's radius goes under 0.02 page widths, so that none pops in or out. So they're always faint with a roundness under 0.02, and there are none at 0, at any size of page. The crease itself keeps its shading.
- Shading changes a pixel's three low bytes, and never its alpha. Pages don't show through each other, whatever their alpha.
- Until the first draw, every pixel of the frame is 0.
- The changed area may hold pixels that didn't change. Its edges are on multiples of four pixels, or on the frame's. It's the whole frame on the first draw, and when the book is at another spread than at the last draw.
- A new picture shows at once on the back of a lifted page, and on the page under it.
- A new picture for an open page costs that page's half of the frame, even under a curl, and even if it's the same as the old one. One for the back of a lifted page costs the area of the lifted paper and its shadows. One for the page under it costs the part of its half that the curl has reached.
- If the paper has moved too since the last draw, or several pictures are new, the changed area is one rectangle around all that they cost.
