# Notes

## Open questions
- A page that is past the position threshold, but is flicked back as it's let go, still turns. The spec says "position or speed", so either is enough. Should a flick back cancel the turn?
- The spec doesn't say what the frame holds. It's the open book, two pages wide with the spine in the middle, so that the back of a page has somewhere to land. Paper that swings above or below the book is cut off.

## Rules that must always hold
1. The page never tears away from the spine, however far I drag its corner.
2. A page at rest is exactly my picture, pixel for pixel, whatever was done to it before.
3. When I let go, the page turns only if it's far enough over or moving fast enough. Otherwise it falls back, and the surprise is kept.
4. A page that I let go always comes to rest, and the book moves by one sheet at most.
5. If I copy only the changed area to the screen, the screen shows the whole frame, with nothing left over from the one before.
6. The picture bends like paper: every pixel is drawn, from the part of the page that is really there.
