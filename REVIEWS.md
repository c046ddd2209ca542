# Reviews
The owner has settled all eight questions below. Numbers 4, 5 and 6 and the slight bug are mended, and the rest stay as they are.

## 2027-01-09, at dbbd232
No bug was found.

### What was tried
All of it went through optimized callers that aren't committed.
- Random runs of every call, with wild fingers, times and indexes, on pages from 1 pixel to 16,384 a side, with and without AVX-512. After each of 578,000 draws, a screen that was given only the changed areas matched a book that was drawn afresh.
- 19,700 curls, at every corner and many roundnesses, matched the slow renderer pixel for pixel. Twenty more, of lettered pages, looked right by eye.
- 4,200 releases on six shapes of page, most of them then taken over by a click or put back. No fall showed more of the next page or snapped shut, and no click made the paper jump.
- Each threshold exactly and a hair past it, the longest and the most negative times, and indexes at the ends of Int.
- A peek, four new pictures and a turn on pages of 16,384 x 16,384. The first draw took 0.7 s, and no other over 0.2 s. A book of 40,000 pages was about as fast as one of 4, and six books that were read at once gave the same checksums as when read alone.

### For the owner to decide
These do as README.md says, but could hurt. The pages are 960 x 1080, with the default options.
1. **A new picture for a page that isn't open can cost more than half of the frame.** The ticket says that the draw has nothing to paint. Stop a forward peek at 0.5 and draw. A new picture for page 2 then returns 828, 0, 948, 1080, and one for page 3 returns 960, 0, 960, 1080. If both are new, that's one rectangle 1,092 wide. The curl shows both pages, so painting nothing would leave the old pictures on the screen. This is the open question in NOTES.md.
2. **Late in a slow turn, a second click skips a spread.** A page is landing for the last fifth of a turn's time, however long that is. Call `turn(:forward, 10s)` and advance 8.1 s, when a quarter of the old left page still shows. `put_back()` now does nothing. A second `turn`, meant to hurry the first, snaps the page down and turns the next one too, so the book ends at spread 2. The README's example avoids that by testing `progress()`. Should landing also depend on the time that's left?
3. **An option that's out of range ends the program.** `Options { roundness: 0.3 }` panics, as does NaN, if the number comes in at run time. Every other bad input is refused with a reason. A program that reads its options from a file has to check their ranges itself.
4. **Two instant turns turn one page.** `turn(:forward, 0s)` twice and then `advance(0s)` ends at spread 1, and neither call is refused. A program with animation turned off loses a click if two come between frames.

## 2027-01-09, at ff1e3a9
No bug was found that a user would notice. One answer differs from README.md, too slightly to see.

### What was tried
This review looked where the one above didn't. Its callers aren't committed, and were in projects that had added the package.
- 7,440 curls, on pages from 61 x 47 to 16,384 x 16,384, against a model that starts from the finger and, unlike the slow renderer, shares no code with the package. Each of 140 million sampled pixels came from the right place, to within half a pixel on pages up to 3,841 wide, and 1.3 pixels on the widest. That leaves out the paper's edges and the roll's outer tenth.
- 1,350 falls, a pixel at a time and not by area. None showed a pixel of the next page that was hidden at the release. In 540 releases that turned the page, the paper didn't jump at the release or snap at the end.
- One run of 4,800 calls and draws, as a development, a plain, a small and a release build, on one, three and four cores, without AVX-512, and as Wasm and JavaScript. All gave the same hashes of their frames and areas. ARM, Mac and Windows weren't tried, since their runtimes aren't installed.
- Ten ways for a caller to write to a book's or a picture's fields, or to keep a frame across a draw. None compiles.
- 100,000 drags with a new picture each took no more memory than ten, and a waiting book used no CPU to speak of. Of 12,000 drags at 3840 x 2160, with six roundnesses, no draw took 5 ms.
- The demo and both benchmarks. The memory is as README.md says. The times were about twice its table's, on another processor, but no worse than those of the commit that wrote the table.

### A slight bug
**Small pages have a faint shadow at a roundness of 0.** README.md and NOTES.md say that there's none. Make white pages of 160 x 160 with `Options { roundness: 0.0 }`, and drag the bottom right corner around the left page. That half should stay at 255, but some of its pixels are 254. On pages of 16 x 16 they go down to 252. Pages of 240, 300 and 960 a side had none.

### For the owner to decide
These do as README.md or NOTES.md says, but could hurt. The pages are 960 x 1080, with the default options. The four above are still open.

5. **Clicking again can hold a turn up.** Each click stops the page dead and starts its time afresh. Halfway through `turn(:forward, 3s)`, the same call takes the corner from 15 pixels a frame to 0.08. If a clicker's button is held down and repeats every 33 ms, that turn is only at 0.05 after 5 s, and the spread changes after 211 s. Even the 400 ms that README.md's example hurries with takes 4 s. Should a click ever make a turn end later?
6. **A release whose speed isn't finite leaves the corner held.** A caller that divides distance by time gets such a speed from two pointer events with one timestamp. Drag to (500, 1000) and call `release` with minus infinity or NaN. It's refused, and an hour later the page is still in the air. `turn`, `put_back`, `open_at` and a drag of another corner are all refused, until the caller releases again. So the clicker can't free it. Should such a release count as one at speed 0?
7. **A page can turn before any of it is drawn across the spine.** Drag the bottom right corner to (959, 120). The back of the page comes no farther left than x = 1141, which is 181 pixels short of the spine, but `release(0.0)` turns it. At a roundness of 0.25 it's 442 pixels short. A librarian who goes by the picture would expect it to fall back, and would lose the surprise.
8. **The last frame of each turn costs the whole frame.** Call `turn(:forward, 1s)` on pages of plain colors, and draw every 16 ms. The last draw changes 3,071 pixels and returns all 2,073,600, twice as many as the draw before. On a slow link to the projector, that could be a stutter at each landing.
