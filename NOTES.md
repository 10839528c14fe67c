# Notes

## Rules that must always hold
1. No move loses or duplicates a card.
2. A trick is called certain only after all of its spectator's choices have been followed, and the finale worked every time.
3. A trick with too many choices is marked unchecked, and never certain. The toy never says that it may work while its example fails.
4. A spoiling example that's played or printed really fails when it's replayed, on an unchecked trick too.
5. The places marked for the chosen card are all the places where it could be, and no others.
6. The verdict on the screen and on the cue card is about the trick as it stands now.
7. The cards and words on the screen and the cue card tell of the trick that was checked. A member who follows them by hand gets the same result.
8. Quitting by `q`, the book and the notebook never take away a member's only copy of a trick without asking first. The trick on the table is the only copy if it differs in any way from each of the book's, and from each that can be read in the notebook at that moment.
9. A kept trick comes back exactly as it was kept, until someone agrees to replace or remove it, even if the toy is stopped while it's keeping one.
10. The toy never says that a trick is kept unless it's really in the notebook.
11. A damaged file is never opened as a trick, written over or removed, and never stops another trick from being opened or kept.
12. The toy reads and writes the notebook's folder, and nothing else, though it may look at what each name along that folder's path is. Editing and undo never change it.
13. Once `f` has fitted the finale, the example on the table works. Fitting changes nothing in a trick but its finale's number, and none of the example's choices.
14. Keeping replaces a trick only if it's the notebook's one trick of that name, isn't the one being opened, and the member has agreed.
15. The toy never calls a notebook empty when it couldn't read it.

## Other rules

### Cards and moves
- A packet has 2 to 52 cards, and a deal has 2 to 10 piles.
- Piles are dealt one card at a time from pile 1, without turning any over, so each pile is reversed. They may be uneven. Dealing off and the down-under deal also lay each card on top of the last.
- When their card's pile is put in its place, the other piles stay in order, first on top. The cue card says so if there are two or more of them.
- "Cut anywhere" moves at least one card and leaves at least one. A spectator's other free choices run from 1 to the size of the packet, so a free dealing off or turning over says "one or more" wherever it's worded.

### The verdict
- An unfinished trick can be stepped through as far as the part that lacks something.
- Toward the limit of 500,000 choices, those that leave the packet looking the same (the same places face up, and the chosen card in the same place) are followed on as one: each of a move's choices counts once for each way that the packet could look before it. So a trick with billions of ways to go can still be checked.
- Past the limit, the example still plays, but no other places are marked and no spoiler is looked for. If the example fails, the screen and the cue card say "Too many choices to follow, but this example fails.", whichever step is selected.

### The table
- Every card and mark fits in a window of 80 by 24, where a whole deck leaves one or two rows for the moves.
- A list of places that's longer than 100 characters gives way to a count of them. They're all still marked.
- A name ends in "…" if it's too long for a row of the list, or takes over 72 columns in a reply or 400 in a question. It's kept whole.
- After any undo, and any edit but naming and fitting, the example's spectator takes the middle choice at each move.
- The book and the notebook always open a trick at its start, on the middle choices, even if it's the one on the table. Opening that one adds nothing to undo.
- Fitting works from any step, even if the old number needed more cards than there are, and `f` always stops any play. If the number changes, `u` brings back the old one and the step where `f` was pressed. Otherwise there's nothing to undo. The reply is the first of these that applies:

  | When | The footer says |
  |-|-|
  | The finale is the odd one out | This finale has no number to fit. |
  | A move can't be played, or the finale lacks a chosen card | There's no ending to fit yet. |
  | The fitted trick is certain | Fitted. The trick now works every time. |
  | It can be spoiled | Fitted, but other choices spoil it. |
  | It's unchecked | Fitted, but there are too many other choices to check. |

### The cue card
- The spoiling example on the card of a trick that can be spoiled is the checker's, whatever the example on the table is.
- On the cue card's screen, `k` comes back to that screen, and `p` does nothing. If the trick has left the notebook since the screen opened, the first Enter only brings up the warning.
- If a cue card can't be printed, the program exits with 1.

### The notebook
- `k` keeps the name, size, moves and finale, whatever the name or verdict. A trick that's there already isn't kept twice.
- Namesakes are tricks with exactly the same name, capitals included. Each is listed, even if they're identical, and `x` removes just the one that's selected. When keeping meets any, it says the first of these that applies, and looks again after each answer. A name given by `n` can be undone, and a blank one asks again.

  | When | The question says |
  |-|-|
  | There are two or more | The notebook has COUNT tricks called "NAME". |
  | The only one is being opened | You're opening a different "NAME", so yours needs another name. |
  | The only one may be replaced | The notebook already has a different "NAME" (8 cards, 2 moves). |

- A `y` is only for the trick that was asked about. If another toy has changed that one meanwhile, keeping asks again, and removing says so and removes nothing.
- A toy waits up to five seconds for another to finish changing the notebook, and then says that it's busy.
- A folder that hasn't been made yet is an empty notebook. If it's a link that leads nowhere, or is beneath one, `o` and `k` give the reason "a link to the notebook's folder leads nowhere".
- The list is alphabetical, ignoring capitals and accents. It's read when it opens, and when it comes back after a question. Enter and `x` go by what the selected trick's file holds by then, and say so if the trick has gone.
- Anything in the folder that isn't a trick that the keys could make counts as damaged, including a link or a subfolder, and the list names the first. Names that begin with a dot are passed over. A file that can't be read counts for as long as that lasts, so a trick may be kept beside it under the same name.
- A new file's name is up to 40 characters of the trick's name, in lower-case letters, digits and hyphens, then a number and 12 random hex digits. A trick's name is the one inside its file, so a member may rename the file.
