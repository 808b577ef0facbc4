# The Broken Ogham Stone

A puzzle in a web page. An ogham stone lies in fragments, and you stack them and turn them over until their breaks fit and their strokes answer a clue. A break can split a letter, and a fragment says something else upside down.

There are twelve practice stones, whose inscriptions are made up and spell English words. After those there's a quarry of 1,500 more, in three grades. You can also carve a word of your own, and send it to a friend as a link.

    stet run --watch    # serves it at http://127.0.0.1:8080
    stet test
    stet prove
    stet release        # writes the site to site/dist, which works in any folder

It's written in Stet, whose pages are experimental. It has only been tried in Chromium.

## How to play

Drag a fragment onto the stone, or tap it and then its new place, or use the buttons beside it. With a keyboard, Space picks one up, the arrows move it and Space puts it down. The reading follows as you go, even before you let go. Under the stone are Undo, Redo, Turn the stone, Start over and Hint, and on a phone, Chart.

The browser remembers which words you've found, which quarry stones you've restored or had a hint on, how you left each stone, and what you last typed in the workshop. So a restored stone stays standing until you start it over, and the next person to use that browser can see it and your word. Two tabs on one stone follow each other. Undo goes back only as far as when you opened the stone, or another tab last changed it.

## The rules

- The reading comes from the stacked strokes, from bottom to top. Like strokes in a row are one letter, even across a join. A blank or another kind of stroke ends it.
- Turning a fragment over reverses its strokes and swaps left for right. Slanting strokes and notches stay what they were.
- A group of more than five is shown as "?", and is never split.
- Any stack whose breaks fit and whose reading answers the clue is accepted.

The brief left these open, and they're now settled:

- A stack is read whether or not its breaks fit, so strokes merge across a bad join too, even where the stone shows a gap.
- The slanting strokes rise to the right, as the breaks do.
- The stone's two worn ends are bare, and fit nothing.
- An accepted stack needn't use every fragment, or have a worn end at either end.
- Each clue has a list of answers, and two of the stones have two.
- NG is one letter, but N followed by G spells the same word. A clue counts English letters, so there NG is two: SONG says "4 letters" and reads as three.
- The alphabet is the original twenty letters, so a carved word can't have J, K, P, V, W, X or Y. It has 2 to 10 ogham letters, and NG is one of those. So the workshop takes "strengthens", whose clue says 11 letters, and refuses the name Ng as too short. A longer word is kept in its field and gets no link, and a link that holds one is refused as broken.
- **Every word of 2 to 10 of the chart's letters, with a clue that the workshop takes, gets a link.**
- A word of up to 8 ogham letters is carved with a blank between each letter and the next. One of 9 or 10 is carved close, with a blank between two letters that have the same kind of stroke, which would otherwise merge, and nowhere else. The workshop's preview shows the word as it will be carved.
- **A carved stone reads as its word, and can always be restored.** It's broken into seven fragments at most.
- A carved stone's clue has at most 100 characters. A longer one is kept in its field, and gets no link.
- **A link always gives the same puzzle,** so a change to how stones break must leave the links that have been sent alone. It hides its word from a glance, and no more.
- A link has no checksum. One that's cut short is refused, but one with a wrong character may give another word under the same clue.
- A carved stone is shuffled once, so it may arrive in order and the right way up.
- A practice stone counts as restored, for good, once a move leaves an accepted stack. Holding the last fragment in place isn't enough, and a carved stone never counts.

### Moving fragments

- **A fragment lands where it's put.** Once a loose or stacked fragment has been tapped, a tap above the stone puts it on top. A tap on the upper half of another stacked fragment puts it just above that one, and on the lower half, just under it. A tap beside the stone goes by its height in the same way.
- A dragged fragment keeps its place while it's held at one height, and letting go leaves the reading that was showing.
- **A fragment's button always does what it says.** If another fragment is held, that's let go where it was.
- **The stone's foot stays where it is,** in any window, whatever the reading and its verdict say. In a wide window that's short, the chart scrolls within its panel to leave them room. Gaps at bad joins still open and close, and if they'd make the stone too tall, it's drawn a little smaller.

### The quarry

There are three grades, each with stones numbered 1 to 500.

| Grade | Letters, as a clue counts them | Fragments | Strays among those |
|-|-|-|-|
| easy | 3 or 4 | 3 or 4 | none |
| middling | 5 or 6 | 5 or 6 | none |
| hard | 7 or 8 | 7 | 1 or 2 |

- Each grade has 50 words, each with a clue of its own that doesn't contain it. Any 50 stones in a row have different words, and a word that comes round again is broken in other places.
- In every accepted stack, a letter is split across a join, and some fragments, but not all, are turned over from how they arrived.
- On middling and hard stones, some fitting stack runs from worn end to worn end, and is accepted neither way up.
- On a hard stone, some fitting stack shows "?". A stray is in no accepted stack, each of its breaks fits a fragment that belongs, and its strokes look like any other's. The page says that there are strays, but not which.
- `?quarry=hard-37` opens that stone. Any other value, such as `hard-037` or an empty one, says that there's no such stone. A gift in the address outranks a quarry stone, which outranks a practice stone.
- **An address always gives the same clue and the same fragments, lying the same way,** for every player and in every later version.
- Each quarry stone has exactly one accepted stack.
- A quarry stone counts as restored, for good, once a move leaves an accepted stack. **That marks no other stone,** and no practice or carved stone marks it.
- It counts as unaided if no hint was shown on it before then. **Undo, Start over, a reload or a second tab can't wipe out a hint,** and a later hint can't take "unaided" away.
- **A hint never costs "unaided" without being shown.** On any stone, asking for one scrolls the page, if need be, until its words are wholly in the window.
- If the browser can't save, the page says so, and hints are still given. Such a hint counts only in that tab, until it's closed or reloaded.
- The quarry is reached from every stone, and offered when all twelve practice stones are standing. For each grade it shows how many stones are restored and how many of those unaided, and opens the lowest that's still broken. "Next stone" opens the grade's next broken one, going round to the start. Both say so when a grade is finished.

### On a phone

- At 390 by 700, on every kind of stone, the reading, its verdict and the buttons under the stone stay in view, and the chart is one tap away. Under 700 pixels wide, the stone is scaled to the height that's left, a hint takes the advice's place, and "Next stone" is at the foot of the tray. A window under about 640 pixels high scrolls.
- At any size, the notice that the browser couldn't save takes the title's place until it's dismissed, so it covers none of the game. If the page is scrolled, it stays in that corner of the window, and a hint stops short of it.
- The labels beside the stone never touch each other, at any size. One that would is moved out to a second column.

## Limits

- On a tablet on its side, as at 1024 by 768, the reading may be below the window.
- High-contrast themes aren't catered for. In a light one, the chart's strokes are almost invisible.

## What's proved

These hold for every input. The claims are in site/src/rules, and are about calls that return.

**The proofs cover the rules, and not the page that uses them.** They don't show that a drag, a tap or a key moves a fragment to the place that you meant, that the page records each hint and each restored stone, or that it draws and counts what the rules return. Progress that's read back from the browser is taken on trust.

Reading a stone:

- A stack's reading is exactly what its strokes spell, from bottom to top, wherever the joins fall. That's claimed against inscription.stet, which states the rule and the alphabet a second time.
- Every stroke is in exactly one group, the groups run from the bottom up, and each is a whole run of like strokes.
- A group is "?" exactly when it has more than five strokes. Otherwise it's the one letter that has that kind and number of strokes. A letter counts as being on the stone exactly when some group reads as it.
- A stack is accepted exactly when all its joins fit, it has no six like strokes in a row, and its reading is one of the answers. The count of joins that don't fit is exact.
- Two fragments fit exactly when the ends that meet are breaks of the same shape, and a join that fits still does upside down.

Moving fragments:

- Turning a fragment reverses its strokes, swaps their sides, and swaps and rotates its ends. Turning it twice changes nothing.
- Given a position in the stack or the tray, a move puts the fragment there, and the others keep their order. No move loses, repeats or alters a fragment.
- Turning one fragment leaves the others alone. Turning the stone reverses the stack and turns each fragment in it.
- Whatever the browser has saved for a stone, it opens with each of its own fragments once, and no other. That they lie as they were left is only tested.

Progress:

- A word is recorded as found only with an accepted stack that reads as it, and recording one forgets none. A practice stone is restored exactly when one of its answers has been found.
- Recording a hint or a restoration on one quarry stone changes no other, and a hint restores nothing. Once it's recorded as restored it stays so, and it's unaided exactly when no hint was recorded on it first.
- The next stone, among the practice stones or in a grade, is the first after this one that's still broken, going round to the start. There's none only when all of them are restored.
- Each quarry stone has an address, and no other text opens it.

Carving:

- A word is taken exactly when it has 2 to 10 ogham letters, and its clue has 1 to 100 characters, not counting spaces at its ends. Turning what's typed into ogham letters, and making and reading the link, are only tested.
- A word of up to 8 ogham letters is carved with one blank between each letter and the next. A longer one has a blank between two letters only if they have the same kind of stroke, and then just one.
- A carved stone reads as its letters. Breaking and shuffling it never panics, and gives at most seven fragments, which can always be turned and stacked so that they're accepted. That it's really broken and shuffled is only tested.

## What's only tested

- That every quarry stone can be restored, and is all that its grade promises. All 1,500 are tried, against a slow model that lists every fitting stack. So is the rule about words that come round again, and a checksum of all their clues and fragments shows that none has changed.
- That the quarry's progress outlasts undo, a reload and a second tab, and that no practice or carved stone adds to it.
- That a hint is wholly in the window when it's asked for, in windows of many sizes, scrolled to the top or the foot.
- That the notice of a failed save covers no control and nothing that the game says, from 320 to 1920 pixels wide, with the page at its top.
- That at 390 by 700 the reading, its verdict and the buttons are in view, on the tallest stones of each kind, and that labels don't touch.
- That the page says what the stone shows. One test plays five stones at random, with buttons, keys, undo and redo. After each move it reads the strokes and the outlines from the screen, and checks them against a model of the moves. Then it checks the reading, the labels, the lit letters of the chart, the marks of bad joins, acceptance and progress against them.
- That each stone and the workshop are as they were left, after a link, a reload or a closed tab, and that the workshop never alters what's typed.
- That the shortcuts work wherever the focus is, except in a dialog, and that no tooltip needs a mouse.
- That from 320 to 1920 pixels wide, nothing lies over the stone's strokes or spills out of the clue, the reading or the chart.
- That a tapped fragment lands where the second tap was. With three stacked, each of those and a loose one is tapped into every place, by a finger and by a mouse.
- That each fragment's buttons do the same whether or not another is held.
- That the stone's foot stays still as the reading changes, in ten windows from 240 to 1536 pixels wide. In three laptops' windows, that a held fragment keeps its place, and lands as the reading showed.
- The rest of the page: dragging and touch, interrupted drags, saved progress and the workshop.
- That every answer to every practice stone can be raised, and no two stones share one.
- That following the hints restores a practice, quarry or carved stone from any muddle, in at most a hint for each fragment.
- That the workshop's preview shows the strokes that will be carved, with its labels inside it.
- That a typed word becomes the right letters, that its link brings it back, that a link that's cut short is refused, and that no link causes a panic.
- That links give the puzzles that they first gave, for some 800 that were recorded, and that shuffling can give every order and turning of three fragments.

## What's checked as it runs

A fragment is bare at a worn end, a gift has 2 to 10 letters, and a quarry stone's number is 1 to 500. Those are limits on their types, so wherever one isn't proved, making a value that breaks it panics. The same goes for indexes and arithmetic.

## What's been checked only by hand

Every reading that a practice stone's fragments can give with their breaks fitting was listed, and none of the right length answers its clue but those that are accepted. Do that again if a stone changes. The same was done for the quarry, but only for readings that are in a list of some 34,000 words, gathered from software manuals for want of a dictionary. That its words are everyday ones and its clues fair is only their author's judgment. The letters' order, names, sides and counts agree with Unicode's Ogham block. The Irish words in the notes haven't been compared with a dictionary.

## The code

| In site/src | What it has |
|-|-|
| rules/ | The alphabet, fragments, stacks, the board and its saved form, hints, progress, the practice stones, carving, and the quarry's words, stones and ledger, with no page in them |
| drawing/ | The geometry of a fragment, and the pictures of stone and landscape |
| views/ | The parts of the page, each with its styles |
| play.stet, journey.stet | The state of one stone, and the progress through the stones |
| wording.stet | The sentences that are built from that state |
| keeping.tests, layout.tests, quarrying.tests, steadiness.tests, tapping.tests | Tests of the whole page: that nothing is lost, that all of it fits the window, the quarry, that the stone keeps still, and what a second tap does |
| player.tests, onlooker.tests | How the tests play, and how they read the stone from the screen |

A quarry stone isn't stored. rules/quarry.stet makes it from its address, by drawing from a fixed seed until a stone passes its grade's checks. So its words, its draws and its checks must all stay as they are.

The page uses Stet's look, extra/sortable, extra/undo, icons, and the dialog, toasts, tooltips and shortcuts widgets. It leaves extra/data_table, since the alphabet chart is a fixed grid of pictures and the quarry a list of three grades, with nothing to sort or filter, and widgets/tabs, since each stone has an address and so is chosen by a link. extra/sortable expects a list that grows downward, and a stone grows upward. So steering.stet steers it, by sending it events of its own. That's the page's only use of the browser's Navigation port. It rests on how that part behaves today, which tapping.tests and steadiness.tests check.
