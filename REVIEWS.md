# Reviews

## 2027-01-09, at 6ac61c9

I drove the built site in Chromium, with mouse, key and touch input. The phone sizes were emulated,
and I couldn't listen to the sound.

### Bugs

**1. On a short upright phone, the page scrolls the bus right off the screen.**

- *Input:* a window of 375 by 553, which is about what a small iPhone leaves between its browser's
  bars. Open day 10 with two players, Ana and Ben. Both uncover their turns and stay put.
- *Right answer:* the bus stays in view. README says "On a phone, upright or sideways, the bus, 'Watch
  again' and every move or cover button are in view together."
- *What it did:* at "Pass to Ana" the page scrolled itself down 349 pixels, which put all of the bus
  above the top edge. It stayed there through both turns and the drive, which showed only the plates,
  "On to Temple Street…" and the chart. I scrolled back up during the drive, and the next cover
  scrolled down again, taking "Watch again" with it. Covers do the same at 360 by 560 and 320 by 568.
- *Endings do it too.* Alone on day 10 at 375 by 553, stay put three times: the bus is off the screen
  when you're caught. With five players who all stay put, that also happens at 360 by 640.
- It didn't happen at 375 by 667, at 390 by 664 or at the tickets' two sizes, 390 by 844 and 844 by 390.

### For the owner to decide

- **A late tap on Skip can press "Next ride".** Alone on day 10 at 390 by 844, stay put three times,
  and tap Skip a tenth of a second after the search has ended. "Next ride" has come under the finger,
  so ride 2 is dealt. The ending and its true chart are gone, and can't be watched again. It's the same
  when watching an ending again, and with five players at 1920 by 1000. A double tap is safe.
- **A mouse gives away the last player's move.** README names this gap. Di clicks "Swap with Ben", and
  Ed uncovers his turn with Enter. The pointer is still there, and that button is lit.
- **A peek leaves no trace.** README says that the page can't tell who pressed "I'm Ed". Di can press it
  after her move, see his bag and reload, and the cover says "Pass to Ed" as before.
- **Two passengers can seem to have one name.** "Mr  Tan" with two spaces is accepted while Mr Tan is
  aboard, and "Işık" beside "IŞIK". So is a name that's only a zero-width space, which looks blank.

### What I tried, and found nothing wrong with

- Three whole days, with one, three and five players, at the tickets' phone sizes. At every stop,
  cover, turn and ending I pressed R, S and Escape, and the page's words and the save were unchanged.
- A hundred random days with one to five players, run natively and as JavaScript. Their sentences,
  tunes and sampled frames were the same.
- Double taps on covers and moves at 16 phone sizes, a held Enter, Caps Lock, and keys behind dialogs.
- Two tabs moving at once, a new day in another tab while watching again, reloads, Back, and a link over
  an unfinished day.
- Storage that's full or blocked, where the page says that it couldn't save, and damaged saves.
- Day numbers round 2^53 and 2^63, malformed ones, and names with emoji, markup and right-to-left text.
- Four planted slips against the claim that watching again writes nothing. It caught a write to the
  save, and one to the best day. It missed a move dropped from the day in memory, and a write from a
  task that the playback sets off.

## 2027-01-09, at b2004b8

A second look at the same code, where the review above didn't go. I drove the released site in
Chromium, and the phones were emulated. The bug above is still open.

### Bugs

**1. On a small phone that's sideways, every Swap button is off the screen.**

- *Input:* a window of 568 by 320, which is the whole screen of a small iPhone. Open `/?day=10` alone,
  tap "Stay put", and wait for Temple Street.
- *Right answer:* the four Swap buttons are in view, as they were at boarding. README says "On a phone,
  upright or sideways, the bus, 'Watch again' and every move or cover button are in view together."
- *What it did:* the plates ran off the foot of the screen, blank below their gauges. The buttons began
  at 322 pixels down, so "Open window" and "Stay put" looked like the only moves. Scrolling reaches them,
  and a tap on a passenger is another way to swap.
- *At 640 by 280,* about what a 360 by 640 phone leaves under its browser's bar, they're gone at that stop
  too, and more than half cut off at boarding. At 780 by 280 they're cut off at boarding.
- *At 568 by 270, friends lose the other two moves instead.* Start day 10 with Ana and Ben. "Pass to Ana"
  scrolls the page down 200 pixels, and her turn then has the bus, "Open window" and "Stay put" all above
  the top edge. That's the scrolling of the bug above, but sideways.
- It didn't happen at 640 by 360, 667 by 331, 667 by 375, 750 by 342 or 844 by 390.

### For the owner to decide

- **A browser that's killed loses its latest moves, without a word.** README says "The day is saved at
  every move". Alone on day 23, I swapped with Auntie Mei five times, and killed Chromium ten seconds
  later. The day came back at boarding, with no moves. After a wait of 70 seconds, all five were kept.
  `stet doc PAGES.Saving` warns that a minute of saves can go this way.
- **A short laptop window hides two moves.** README promises a fit only on phones. At 1280 by 560, "Open
  window" and "Stay put" show just their top 16 pixels. When five players all stay put on day 10, the
  ending scrolls every face and "Watch again" off the top.
- **A link that's a little damaged is ignored in silence.** `/?day=23.`, with a sentence's full stop,
  shows the day that was already saved. The page never shows a day's number, so two friends can think
  that they're playing the same deals.

### What I tried, and found nothing wrong with

- Thirty random days with one to five players, played by the keys and checked against a separate model
  of README's rules. Over those 150 rides, the page's smell, suspicion, swaps, searches, remembered bags,
  recaps, charts, hauls and places all agreed with it.
- Taps on each passenger at four sizes, a swipe over the bus, and double taps that close a dialog.
  "Players" and "How to play" can be scrolled to their buttons at 568 by 270 and 320 by 480.
- The focus and the Tab order after each friend's move, which give nothing away. Keys after a click outside
  a question, with Ctrl, Alt or Meta, and from the number pad. On a Russian layout, the S key does nothing.
- "Challenge a friend" through the real clipboard and back, links with other parts in them, and a reload
  or another tab's move while a link's question is open.
- The tones that reach the browser, through a search, a skip, muting in mid-drive and a frozen tab.
- Dark mode, forced colors, reduced motion and larger text. Watching again 450 times left memory level.
