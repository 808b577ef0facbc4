# Reviews

## 2027-01-09, at 832d00e

### Bug: a tap above the stone puts the fragment underneath it

- **Input.** Open `?stone=1`, and put fragment 2 on top and then fragment 1, so that it reads S U. Tap fragment 3, and then tap the open space just above the stone. In a page test, at 390 by 700, that's `tab.tap("Move fragment 3")` and then `tab.tap(css(".stone .sortable"))`.
- **The right answer.** Fragment 3 goes on top, and the stone reads S U N and is restored. README.md and "How to play" both say to "tap it and then its new place", and dragging it to the same point does put it on top.
- **What it did.** Fragment 3 went to the very bottom, under the other two. The stone read N S U, with "1 join doesn't fit."

It happened on both stones that were tried (1 and 12), with a finger at 390 by 700 and a mouse at 1280 by 800, from 20 to 100 pixels above the stone. So someone who builds a stone upward by tapping gets it in reverse order. A fragment that's already stacked goes to the bottom too. The other end is wrong as well: with 1 and 3 stacked, tapping fragment 2 and then the very foot of the stone puts it above fragment 1, and not under it.

### For the owner to decide

- **A close word can keep blanks,** though the ticket says that it has none. Christina and Bernadette do, and both can be restored. This is README.md's open question, and changing it would change links that have been sent.
- **One wrong character in a link can change its word, with no warning.** `?gift=VEFOR0VSSU5BOkEgc21hbGwgb3JhbmdlLgo` differs from tangerine's link by one character. Its clue is "A small orange.", and its answer is TANGERINA. README.md names this gap.
- **On a phone that can't save, the notice that says so covers the reading and its verdict.** At 390 by 700 it appears with the first move, and was still there after 20 seconds. Dismiss clears it, but it comes back over the verdict when the stone is restored. README.md says that both stay in view.

### What was tried, and found right

All of this was in Chromium, on the released site, apart from the listing of stacks.

- 1,500 random moves on the 12 practice stones and 48 of the quarry's, each compared with a separate model of the reading, the joins and acceptance. Hints then restored each stone, and the quarry's counts were right.
- Every fitting stack of all 1,512 stones, listed by that model. Each quarry stone has just one that's accepted. No other fair answer to a clue was seen among the readings of up to five letters. Longer ones were only compared with a short list of guesses.
- The ticket's words, the tallest and most repetitive words, and clues of 100 characters, each restored at 390 by 700 and reloaded. Accents, punctuation and editing the middle of a word in the workshop. Odd and damaged addresses.
- Undo, Turn the stone, Hint and another tab's Start over while a fragment is held. Double clicks, Back with a dialog open, coming back to a stone that another tab had restored, and storage that's full or blocked.
