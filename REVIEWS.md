# Reviews

## 2027-01-09, at 832d00e

### Bug: a tap above the stone puts the fragment underneath it

- **Input.** Open `?stone=1`, and put fragment 2 on top and then fragment 1, so that it reads S U. Tap fragment 3, and then tap the open space just above the stone. In a page test, at 390 by 700, that's `tab.tap("Move fragment 3")` and then `tab.tap(css(".stone .sortable"))`.
- **The right answer.** Fragment 3 goes on top, and the stone reads S U N and is restored. README.md and "How to play" both say to "tap it and then its new place", and dragging it to the same point does put it on top.
- **What it did.** Fragment 3 went to the very bottom, under the other two. The stone read N S U, with "1 join doesn't fit."

It happened on both stones that were tried (1 and 12), with a finger at 390 by 700 and a mouse at 1280 by 800, from 20 to 100 pixels above the stone. So someone who builds a stone upward by tapping gets it in reverse order. A fragment that's already stacked goes to the bottom too. The other end is wrong as well: with 1 and 3 stacked, tapping fragment 2 and then the very foot of the stone puts it above fragment 1, and not under it.

### For the owner to decide

- **A close word can keep blanks,** though the ticket says that it has none. Christina and Bernadette do, and both can be restored. This is README.md's open question, and changing it would change links that have been sent.
- **One wrong character in a link can change its word, with no warning.** `?gift=VEFOR0VSSU5BOkEgc21hbGwgb3JhbmdlLgo` differs from tangerine's link by one character. Its clue is "A small orange.", and its answer is TANGERINA. README.md names this gap.
- **On a phone that can't save, the notice that says so covers the reading and its verdict.** At 390 by 700 it appears with the first move, and was still there after 20 seconds. Dismiss clears it, but it comes back over the verdict when the stone is restored. README.md says that both stay in view.

### What was tried, and found right

All of this was in Chromium, on the released site, apart from the listing of stacks.

- 1,500 random moves on the 12 practice stones and 48 of the quarry's, each compared with a separate model of the reading, the joins and acceptance. Hints then restored each stone, and the quarry's counts were right.
- Every fitting stack of all 1,512 stones, listed by that model. Each quarry stone has just one that's accepted. No other fair answer to a clue was seen among the readings of up to five letters. Longer ones were only compared with a short list of guesses.
- The ticket's words, the tallest and most repetitive words, and clues of 100 characters, each restored at 390 by 700 and reloaded. Accents, punctuation and editing the middle of a word in the workshop. Odd and damaged addresses.
- Undo, Turn the stone, Hint and another tab's Start over while a fragment is held. Double clicks, Back with a dialog open, coming back to a stone that another tab had restored, and storage that's full or blocked.

## 2027-01-09, at aa13b54

This looked where the review above didn't. Its bug is still open.

### Bug: in a laptop's window, the stone shakes under a held fragment, which then lands by chance

- **Input.** In a window of 1536 by 730, with a mouse and ordinary scrollbars, open `?stone=12`. Press "Put on top" for fragments 1, 2, 3, 4 and 5. Drag fragment 6 to the join between 3 and 4, at (680, 475), and hold it still.
- **The right answer.** The stone and the reading stay still, and the same drag always ends in the same place. README.md says that the reading follows "even before you let go", which is of use only if it shows what the drop will give.
- **What it did.** On every frame, for all of the 10 seconds that it was held, the stone jumped 30 pixels up or down, the scrollbar came or went, and the reading flipped between U M U U M D O G and U M E M A A D O G. In ten identical drags, fragment 6 landed under fragment 3 six times, and above it four times.

It happened in each of seven drags on stone 12 at that size, at one or two joins each, over about 30 pixels of height. One of those was the last fragment, still upside down, held over an otherwise right stone. The drag above also shook at 1536 by 725, 1536 by 735 and 1440 by 750. At 1366 by 650 and 1280 by 720, or with scrollbars that take no room, it flips each time the mouse moves a pixel sideways. It wasn't seen at 1536 by 765, 1280 by 800, 1920 by 950 or 390 by 700.

The stone jumps after a click too. At 1366 by 650, with 1 to 6 stacked, click "Turn over" on fragment 5. The button moves out from under the mouse, so a second click doesn't turn it back.

### For the owner to decide

- **On a phone held sideways, Hint can seem to do nothing, and still costs "unaided".** At 844 by 340, open `?quarry=easy-1`, scroll down to Hint and tap it. The hint and its lit fragment are both above the window, and the stone is recorded as hinted. The hint's words are out of view at 844 by 390 and 932 by 430 too. README.md says only that a short window scrolls.
- **At 1024 by 768, the reading and its verdict are below the window.** Once the stone is restored, the bar with "Next stone" also covers Undo, Start over and the rest, until the page is scrolled.
- **After a fragment is tapped, the other fragments' buttons put it down.** On stone 12, stack 6, 2 and 5, tap fragment 1, and then tap "Take off" beside fragment 2. Fragment 2 stays, and fragment 1 joins the stone.
- **In a light high-contrast theme, the chart's strokes are almost invisible,** since they stay chalk white and its panel turns white.

### What was tried, and found right

All of this was in Chromium, on the released site.

- Dragging to each join with a mouse and a finger, moving by the keys, canceling, a second finger, and turning the phone during a drag. Shortcuts with a capital letter, a Russian layout and other modifiers.
- Whether each button can be hit, on 13 stones at eight sizes from 320 to 1366 pixels wide, when fresh, fully stacked and restored. Only the "Next stone" bar covered any. No tooltip took a click.
- The site in a subfolder, as index.html, in a folder with spaces and an accent, and over plain HTTP, with the workshop's link opened from each.
- Coming Back from another site after a second tab had played on. Typing with an input method and dead keys. Clues in Chinese, Hebrew, emoji and markup. Large text and reduced motion.
- All 1,500 quarry stones in one tab. Each opened within 0.2 seconds and gave a hint, and all 1,500 hints were saved.
