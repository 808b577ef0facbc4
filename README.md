# The Broken Ogham Stone

A puzzle in a web page. An ogham stone lies in fragments, and you stack them and turn them over until their breaks fit and their strokes answer a clue. A break can split a letter, and a fragment says something else upside down.

There are twelve practice stones, whose inscriptions are made up and spell English words. You can also carve a word of your own, and send it to a friend as a link.

    stet run --watch    # serves it at http://127.0.0.1:8080
    stet test
    stet prove
    stet release        # writes the site to site/dist, which works in any folder

It's written in Stet, whose pages are experimental. It has only been tried in Chromium.

## How to play

Drag a fragment onto the stone, or tap it and then its new place, or use the buttons beside it. With a keyboard, Space picks one up, the arrows move it and Space puts it down. The reading follows as you go, even before you let go. Under the stone are Undo, Redo, Turn the stone, Start over and Hint.

The browser remembers which words you've found. It doesn't keep a half-built stack when you reload or change stones.

## The rules

- The reading comes from the stacked strokes, from bottom to top. Like strokes in a row are one letter, even across a join. A blank or another kind of stroke ends it.
- Turning a fragment over reverses its strokes and swaps left for right. Slanting strokes and notches stay what they were.
- A group of more than five is shown as "?", and is never split.
- Any stack whose breaks fit and whose reading answers the clue is accepted.

The brief left these open:

- A stack is read whether or not its breaks fit, so strokes merge across a bad join too.
- The stone's two worn ends are bare, and fit nothing.
- An accepted stack needn't use every fragment, or have a worn end at either end.
- Each clue has a list of answers, and two of the stones have two.
- NG is one letter, but N followed by G spells the same word. A clue counts English letters.
- The alphabet is the original twenty letters, so a carved word can't have J, K, P, V, W, X or Y. It has 2 to 8 letters. A link hides its word from a glance, and no more.

## What's proved

These hold for every input. The claims are in site/src/rules.

- Every stroke is in exactly one group, the groups run from the bottom up, and each is a whole run of like strokes, wherever the joins fall.
- A group is "?" exactly when it has more than five strokes. Otherwise it's the one letter that has that kind and number of strokes.
- A stack is accepted exactly when all its joins fit, it has no six like strokes in a row, and its reading is one of the answers.
- Two fragments fit exactly when both ends are breaks with the same profile, and a join that fits still does upside down.
- Turning a fragment reverses its marks and swaps their sides, and turning it twice changes nothing. A turned break has the rotated profile.
- Moving a piece never loses, repeats or alters one, and turning one leaves the others alone.
- The fragments of a carved stone, in the order they were broken off, fit and have all its marks.

## What's only tested

- That the alphabet is ogham's, and that joining up the fragments' marks and spelling out their groups gives the right text. Those are compared with a separate, slow reader.
- That a moved piece lands where it was put.
- That every answer to every practice stone can be raised, that a carved stone reads as its word and can be restored once it's shuffled, and that its link brings it back.
- That following the hints restores a practice stone from any muddle.
- All of the page: dragging, touch and keys, interrupted drags, undo, saved progress, the workshop, and the layout from 340 to 1920 pixels wide. One test measures the strokes on the screen, and reads the word from those.

Nothing checks that a clue's list has every word that could answer it, or the Irish in the notes.

## The code

| In site/src | What it has |
|-|-|
| rules/ | The alphabet, fragments, stacks, the board, hints, the practice stones and carving, with no page in them |
| drawing/ | The geometry of a fragment, and the pictures of stone and landscape |
| views/ | The parts of the page, each with its styles |
| play.stet, journey.stet | The state of one attempt, and the progress through the stones |
| wording.stet | The sentences that are built from that state |

The page uses Stet's look, extra/sortable, extra/undo, icons, and the dialog, toasts, tooltips and shortcuts widgets. It leaves extra/data_table, since the alphabet chart is a fixed grid of pictures with nothing to sort or filter, and widgets/tabs, since each stone has an address and so is chosen by a link.
