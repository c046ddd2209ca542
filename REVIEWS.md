# Reviews

## 2027-01-09, at dbbd232
No bug was found.

### What was tried
All of it went through optimized callers that aren't committed.
- Random runs of every call, with wild fingers, times and indexes, on pages from 1 pixel to 16,384 a side, with and without AVX-512. After each of 578,000 draws, a screen that was given only the changed areas matched a book that was drawn afresh.
- 19,700 curls, at every corner and many roundnesses, matched the slow renderer pixel for pixel. Twenty more, of lettered pages, looked right by eye.
- 4,200 releases on six shapes of page, most of them then taken over by a click or put back. No fall showed more of the next page or snapped shut, and no click made the paper jump.
- Each threshold exactly and a hair past it, the longest and the most negative times, and indexes at the ends of Int.
- A peek, four new pictures and a turn on pages of 16,384 x 16,384. The first draw took 0.7 s, and no other over 0.2 s. A book of 40,000 pages was about as fast as one of 4, and six books that were read at once gave the same checksums as when read alone.

### For the owner to decide
These do as README.md says, but could hurt. The pages are 960 x 1080, with the default options.
1. **A new picture for a page that isn't open can cost more than half of the frame.** The ticket says that the draw has nothing to paint. Stop a forward peek at 0.5 and draw. A new picture for page 2 then returns 828, 0, 948, 1080, and one for page 3 returns 960, 0, 960, 1080. If both are new, that's one rectangle 1,092 wide. The curl shows both pages, so painting nothing would leave the old pictures on the screen. This is the open question in NOTES.md.
2. **Late in a slow turn, a second click skips a spread.** A page is landing for the last fifth of a turn's time, however long that is. Call `turn(:forward, 10s)` and advance 8.1 s, when a quarter of the old left page still shows. `put_back()` now does nothing. A second `turn`, meant to hurry the first, snaps the page down and turns the next one too, so the book ends at spread 2. The README's example avoids that by testing `progress()`. Should landing also depend on the time that's left?
3. **An option that's out of range ends the program.** `Options { roundness: 0.3 }` panics, as does NaN, if the number comes in at run time. Every other bad input is refused with a reason. A program that reads its options from a file has to check their ranges itself.
4. **Two instant turns turn one page.** `turn(:forward, 0s)` twice and then `advance(0s)` ends at spread 1, and neither call is refused. A program with animation turned off loses a click if two come between frames.
