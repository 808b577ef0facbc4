# The Broken Ogham Stone

This is a puzzle in a web page. An ogham stone lies in fragments, and you stack them and turn them over until their breaks fit and their strokes answer a clue. A break can split a letter, and a fragment says something else upside down.

There are twelve practice stones, whose made-up inscriptions spell English words, and then a quarry of 1,500 more. You can also carve a word of your own, and send it to a friend as a link.

## Running it

The page is written in Stet, whose pages are experimental. To restore your first stone, run this in the project's folder:

    stet run --watch

1. Open http://127.0.0.1:8080/?stone=1. The clue is "It climbs over the hill each morning."
2. Press the arrow beside fragment 2, which is "Put on top". The stone reads S.
3. Do the same for fragment 1, and then for fragment 3. The stone reads S U N, the sun rises, and the page says "The breaks fit, and the word answers the clue."

`stet test` runs the tests, and `stet prove` proves the claims. `stet release` writes the site to site/dist, and it works in any folder.

## The rules

The rules in bold must always hold.

### Reading a stone

- The reading comes from the stacked strokes, from bottom to top. Like strokes in a row are one letter, and a blank or another kind of stroke ends it. They merge across any join, even a bad one that shows a gap.
- A group of more than five is shown as "?", and is never split.
- Turning a fragment over reverses its strokes and swaps left for right. Notches and slanting strokes stay what they were. The slant rises to the right, as the breaks do.
- The stone's two worn ends are bare, and fit nothing.
- Any stack whose breaks fit and whose reading is one of the clue's answers is accepted. It needn't use every fragment, or reach a worn end. Two practice stones have two answers.
- NG is one letter, but N followed by G spells the same word. A clue counts English letters, so SONG says "4 letters" and reads as three.

### Moving fragments

- You can drag a fragment, tap it and then its new place, or use its buttons. With a keyboard, Space picks one up, the arrows move it and Space puts it down.
- The reading follows a fragment while it's held. A dragged one keeps its place while it's at one height, and letting go leaves the reading that was showing.
- **A fragment lands where it's put,** whether it was loose or stacked. A second tap above the stone puts it on top. One on the upper half of another stacked fragment puts it just above that, and on the lower half, just under it. A tap beside the stone goes by its height in the same way.
- **A fragment's button always does what it says.** If another fragment is held, that's let go where it was.
- Under the stone are Undo, Redo, Turn the stone, Start over and Hint. Undo goes back only as far as when you opened the stone, or another tab last changed it.

### The quarry

Each of the three grades has stones numbered 1 to 500.

| Grade | Letters, as a clue counts them | Fragments | Strays among those |
|-|-|-|-|
| easy | 3 or 4 | 3 or 4 | none |
| middling | 5 or 6 | 5 or 6 | none |
| hard | 7 or 8 | 7 | 1 or 2 |

- Each grade has 50 words, each with a clue of its own that doesn't contain it. Any 50 stones in a row have different words, and a word that comes round again is broken in other places.
- Each stone has exactly one accepted stack. That splits a letter across a join, and has some fragments, but not all, turned over from how they arrived.
- On middling and hard stones, some fitting stack runs from worn end to worn end, and is accepted neither way up.
- On a hard stone, some fitting stack shows "?". A stray is in no accepted stack, each of its breaks fits a fragment that belongs, and its strokes look like any other's. The page says that there are strays, but not which.
- The quarry is reached from every stone, and is offered when all twelve practice stones are standing. For each grade it counts the stones that are restored and unaided, and opens the lowest that's still broken. "Next stone" opens the grade's next broken one, going round to the start. Both say so when a grade is finished.

### Carving

- A word has 2 to 10 of the original twenty ogham letters, so it can't have J, K, P, V, W, X or Y. NG counts as one, so the workshop takes "strengthens" and refuses the name Ng. A clue has 1 to 100 characters, not counting spaces at its ends.
- **Every such word, with such a clue, gets a link.** One that's too long stays in its field, and gets none.
- A word of up to 8 letters has a blank between each letter and the next. One of 9 or 10 is carved close, with a blank only between letters that have the same kind of stroke. The preview shows the word as it will be carved.
- **A carved stone reads as its word, and can always be restored.** It has seven fragments at most. It's shuffled once, so it may arrive in order and the right way up.

### Links and addresses

- **A link, or a quarry stone's address, always gives the same clue and the same fragments, lying the same way,** for every player and in every later version.
- `?quarry=hard-37` opens that stone. A value that names none, such as `hard-037` or an empty one, says that there's no such stone. `?stone=13` opens the first practice stone that's still broken.
- A link to a carved stone outranks a quarry stone in the same address, which outranks a practice stone.
- A link that's cut short, or whose word is too long, is refused as broken.

### Progress and hints

- A practice or quarry stone counts as restored, for good, once a move leaves an accepted stack. Holding the last fragment in place isn't enough, and a carved stone never counts.
- **Restoring a quarry stone marks no other stone,** and no other stone marks it.
- A quarry stone counts as unaided if no hint was shown on it before it was restored. **Undo, Start over, a reload or a second tab can't wipe out a hint,** and a later hint can't take "unaided" away.
- **A hint never costs "unaided" without being shown.** On any stone, asking for one scrolls the page, if need be, until its words are wholly in the window.
- The browser remembers the words you've found, the quarry's progress and hints, how you left each stone, and what you last typed in the workshop. A restored stone stays standing until you start it over. Two tabs on one stone follow each other.
- If the browser can't save, a notice says so, and hints are still given. Such a hint counts only in that tab, until it's closed or reloaded.

### The window

- **The stone's foot stays where it is,** in any window, whatever the reading and its verdict say. In a wide window that's short, the chart scrolls within its panel to leave them room. Gaps at bad joins still open and close, and if they'd make the stone too tall, it's drawn a little smaller.
- The labels beside the stone never touch each other. One that would is moved out to a second column.
- The notice of a failed save takes the title's place until it's dismissed, so it covers none of the game. If the page is scrolled, it stays in that corner of the window, and a hint stops short of it.
- Under 700 pixels wide, the stone is scaled to the height that's left, a hint takes the advice's place, "Next stone" is at the foot of the tray, and a Chart button opens the chart. Such a window scrolls if it's under about 640 pixels high.
- At 390 by 700, the reading, its verdict and the buttons under the stone stay in view on every kind of stone.

## Limits

- The page has only been tried in Chromium.
- On a tablet on its side, as at 1024 by 768, the reading may be below the window.
- High-contrast themes aren't catered for. In a light one, the chart's strokes are almost invisible.
- A link hides its word from a glance, and no more. It has no checksum, so one wrong character may give another word under the same clue.
- The next person to use a browser can see its restored stones, and the word in its workshop.

## What's proved

The claims are in site/src/rules. They hold for every input, and are about calls that return.

**The proofs cover the rules, and not the page that uses them.** They don't show that a drag, a tap or a key moves a fragment where you meant, that the page records each hint and restored stone, or that it draws and counts what the rules return. Progress that's read back from the browser is taken on trust.

- **Reading.** A stack reads as exactly what its strokes spell, wherever the joins fall. That's claimed against inscription.stet, which states the rule and the alphabet a second time. The groups are exactly the whole runs of strokes, in order, and each is "?" exactly when it has more than five. A letter counts as on the stone exactly when some group reads as it.
- **Accepting.** A stack is accepted exactly when the rule says so, and never with six like strokes in a row. A join fits exactly when its ends are breaks of one shape, and it still does upside down. The count of bad joins is exact.
- **Moving.** Turning a fragment does what the rule says, rotates its ends and leaves the others alone. Turning it twice changes nothing. Turning the stone reverses the stack and turns each fragment. A move puts a fragment at the position that it's given, keeps the others in order, and loses, repeats or alters none. Whatever was saved, a stone opens with each of its own fragments once, and no other.
- **Progress.** A word is recorded only with an accepted stack that reads as it, and none is forgotten. A practice stone is restored exactly when one of its answers is recorded. Recording a hint or a restoration on a quarry stone changes no other, and a hint restores nothing. A restored one stays so, and is unaided exactly when no hint was recorded first.
- **Choosing a stone.** Among the practice stones or in a grade, the first broken stone is the lowest. The next is the first broken one after this, going round to the start. There's none only when all are restored. Each quarry stone has an address, and no other text names it.
- **Carving.** Once a word is in ogham letters, it's taken exactly when it and its clue are within their limits. It's carved with the blanks that the rule gives, and reads as its letters. Breaking and shuffling it never panics, and gives at most seven fragments, which can always be stacked so that they're accepted.

## What's only tested

- **The stones.** Every practice answer can be raised, and no two practice stones share one. All 1,500 quarry stones keep the quarry's rules, as judged by a slow model that lists every fitting stack. A checksum shows that none has changed. The hints restore any kind of stone from any muddle, in at most a hint for each fragment.
- **Carving and links.** A typed word becomes the right letters. The workshop never alters what's typed, and its preview shows the strokes that will be carved. A link brings its word back, one that's cut short is refused, and none causes a panic. Some 800 recorded links give the puzzles that they first gave. Stones really are broken, and shuffling gives every order and turning of three fragments.
- **What the page says.** One test plays five stones at random. After each move it reads the strokes and outlines from the screen, and checks them against a model of the moves. It then checks the reading, the labels, the chart, the marks of bad joins, acceptance and progress against them.
- **The controls.** Dragging, touch and interrupted drags work. With three fragments stacked, each of those and a loose one is tapped into every place, by a finger and by a mouse. A fragment's buttons do the same whether or not another is held. The shortcuts work wherever the focus is, except in a dialog, and no tooltip needs a mouse.
- **What's kept.** Each stone and the workshop are as they were left, after a link, a reload or a closed tab. Practice progress outlasts a reload. The quarry's outlasts undo, a reload and a second tab, and no other stone adds to it.
- **The layout.** From 320 to 1920 pixels wide, nothing lies over the strokes or spills out of a panel, and no labels touch. With the page at its top, the notice covers no control and nothing that the game says. A hint is in the window when it's asked for, from the page's top or its foot. The tallest stones of each kind fit a phone, and the preview's labels stay inside it.
- **The still stone.** Its foot stays put as the reading changes, in ten windows from 240 to 1536 pixels wide. In three laptops' windows, a held fragment keeps its place and lands as the reading showed.

## Other checks

Some limits are on types: a fragment is bare at a worn end, a gift has 2 to 10 letters, and a quarry stone's number is 1 to 500. Wherever one of those, an index or a sum isn't proved, it's checked as the page runs, and breaking it panics.

Every reading that a practice stone can give with its breaks fitting was checked by hand, and none of the right length answers its clue but those that are accepted. Do that again if a stone changes. The quarry's were checked only against some 34,000 words from software manuals, for want of a dictionary. That its words are everyday ones and its clues fair is only their author's judgment. The letters' order, names, sides and counts agree with Unicode's Ogham block, but the Irish words in the notes haven't been compared with a dictionary.

## The code

| In site/src | What it has |
|-|-|
| rules/ | The alphabet, stacks, the board, hints, the stones, carving and progress, with their claims and tests, and no page |
| drawing/ | The geometry of a fragment, and the pictures of stone and landscape |
| app.stet, views/ | The page and its parts, each with its styles. The measures that they share are in site/style.css |
| play.stet, journey.stet | The state of one stone, and the progress through the stones |
| steering.stet | The two lists of fragments, and how extra/sortable is steered so that the stone grows upward |
| wording.stet | The sentences that are built from the state |
| page_tests/ | The tests of the whole page, with a file for each subject |
| testing/ | What the tests share: sample stones, and how they play, read the stone and measure the window |

A quarry stone isn't stored. rules/quarry.stet makes it from its address, by drawing from a fixed seed until a stone fits its grade in rules/recipes.stet. So those files' numbers, draws and checks must stay as they are, and so must the words in rules/riddles.stet. Links and the quarry both rest on rules/carving.stet and rules/breaking.stet in the same way.

The page uses Stet's look, extra/sortable, extra/undo, icons, and the dialog, toasts, tooltips and shortcuts widgets. It leaves extra/data_table, since the chart and the three grades have nothing to sort or filter. It leaves widgets/tabs, since each stone has an address and is chosen by a link. Only steering.stet uses the browser's Navigation port, to send an event within the page.
