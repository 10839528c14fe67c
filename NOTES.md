# Notes

## Open questions
- Should replacing a trick give its file a new name? The ticket says that existing files keep their names, so it doesn't. But if a member shares a file, and either of them then replaces its trick, two notebooks have different tricks under one file name. README.md warns of that.
- Should a read-only file always be replaceable? The ticket leaves the toy as it is, and says that marking a file read-only doesn't protect it. `x` does always remove one. But unless the toy runs as root, `k` `y` says "Couldn't keep it: permission was denied."

## Rules that must always hold
1. No move loses or duplicates a card.
2. A trick is called certain only after all of its spectator's choices have been followed, and the finale worked every time.
3. A trick with too many choices is marked unchecked, and never certain. The toy never says that it may work while its example fails.
4. A spoiling example that's played or printed really fails when it's replayed, on an unchecked trick too.
5. The places marked for the chosen card are all the places where it could be, and no others.
6. The verdict on the screen and on the cue card is about the trick as it stands now.
7. The cards and words on the screen and the cue card tell of the trick that was checked. A member who follows them by hand gets the same result.
8. Quitting by `q`, the book and the notebook never take away a member's only copy of a trick without asking first. The trick on the table is the only copy if it differs in any way from each of the book's, and from each that's in the notebook at that moment.
9. A kept trick comes back exactly as it was kept, until someone agrees to replace or remove it, even if the toy is stopped while it's keeping one.
10. The toy never says that a trick is kept unless it's really in the notebook.
11. A damaged file is never opened as a trick, written over or removed, and never stops another trick from being opened or kept.
12. The toy reads and writes the notebook's folder, and nothing else, though it may look at what each name along that folder's path is. Editing and undo never change it.
13. Once `f` has fitted the finale, the example on the table works.
14. `f` changes nothing in a trick but its finale's number, and none of the example's choices.
15. Keeping replaces a trick only if it's the notebook's one trick of that name, isn't the one being opened, and the member has agreed.
16. The toy never calls a notebook empty when it couldn't read it.

## Other rules
- A packet has 2 to 52 cards and starts face down. A deal has 2 to 10 piles.
- Piles are dealt one card at a time from pile 1, without turning any over, so each pile is reversed. They may be uneven. Dealing off and the down-under deal also lay each card on top of the last.
- When their card's pile is put in its place, the other piles stay in order, first on top. The cue card says so if there are two or more of them.
- "Cut anywhere" moves at least one card and leaves at least one. A spectator's other free choices run from 1 to the size of the packet, so a free dealing off or turning over says "one or more" wherever it's worded.
- Choosing a card is a move like any other. A later choice replaces an earlier one.
- A finale promises one of three things: where the chosen card is, that it alone faces its way, or how many cards are face up.
- A trick is unfinished if a move or the finale needs more cards than there are, or a chosen card before there is one. It can be stepped through up to there. It's called unfinished even if it also has too many choices.
- The toy follows up to 500,000 choices for a trick. Those that leave the packet looking the same (the same places face up, and the chosen card in the same place) are followed on as one: each of a move's choices counts once for each way that the packet could look before it. So a trick with billions of ways to go can still be checked.
- Past the limit on choices, the example still plays, but no other places are marked and no spoiler is looked for. While the example's choices fail the finale, whichever step is selected, it's the unchecked trick's spoiler: the screen and the cue card say "Too many choices to follow, but this example fails.", the card lists it, and `s` plays it from the start.
- Every card and mark fits in a window of 80 by 24, where a whole deck leaves one or two rows for the moves. If a smaller window has no room for them all, it says so.
- A list of places that's longer than 100 characters gives way to a count of them. They're all still marked.
- Naming a trick keeps its example and step, and `f` keeps its example. After any other edit, or any undo, the example's spectator takes the middle choice at each move.
- The book and the notebook always open a trick at its start, on the middle choices, even if it's the one on the table. Opening that one adds nothing to undo.
- At any step, `f` sets the finale's number to what the example has after its last move, even if the old number needed more cards than there are. It stops any play and selects the finale. `u` brings back the old number and the step where `f` was pressed. If the finale fits already, there's nothing to undo.
- After fitting, the footer says "Fitted. The trick now works every time." if the trick is certain, "Fitted, but other choices spoil it." if it can be spoiled, and "Fitted, but there are too many other choices to check." if it's unchecked.
- For the odd one out, `f` always says "This finale has no number to fit." Otherwise, if a move can't be played, or the finale needs a chosen card and there's none, it says "There's no ending to fit yet." Both stop any play, and leave the trick, the step, the example and undo alone.
- The cue card is printed on standard output, as the program ends. Its screen warns if the trick is the only copy, and takes `k`, which comes back to that screen. Only Enter prints there, and `p` does nothing. If the trick has left the notebook since the screen opened, the first Enter only brings up the warning.
- Before the only copy of a trick goes, by quitting or for one from the book or the notebook, `k` keeps it and goes ahead, `p` prints its cue card and quits, `y` goes ahead, and Esc goes back to the table, with its step and example. So does a `k` that ends without keeping it. If the notebook can't be read, the toy asks. Only the trick on the table is asked about, and not those that undo would bring back. Ctrl-C and closing the window quit without asking.
- A cue card carries its verdict, and a spoiling example if one is known. For a trick that can be spoiled, that's the checker's, whatever the example on the table is.
- A cue card that can't be printed, as on a full disk, is shown on standard error, and the program exits with 1.
- `k` keeps the name, size, moves and finale, whatever the name or verdict, and leaves the step, the example and undo alone. The folder is made then, if it's missing. A trick that's there already isn't kept twice.
- If one different trick has exactly that name, capitals included, `y` replaces it, `n` takes another name and tries again, and Esc keeps nothing. That naming can be undone like any other, and a blank name asks again.
- If the notebook lists two or more tricks of that name, even identical ones, keeping a different one says `The notebook has 2 tricks called "NAME".`, with the true count, and offers only `n` and Esc. So does a `y` if the second arrived while the usual question was up.
- If the one trick of that name is being opened, keeping first says `You're opening a different "NAME", so yours needs another name.`, and offers only `n` and Esc. Once the member's trick is kept, the one that they picked opens.
- A `y` is only for the trick that was asked about. If another toy has changed that one meanwhile, keeping asks again, and removing says so and removes nothing.
- A toy waits up to five seconds for another to finish changing the notebook, and then says that it's busy.
- A folder that hasn't been made yet is an empty notebook. If it's a link that leads nowhere, or is beneath one, `o` and `k` say "a link to the notebook's folder leads nowhere", and nothing is made.
- The list is alphabetical, ignoring capitals and accents. It's read when it opens, and when it comes back after a question.
- Enter and `x` go by what the selected trick's file holds by then, and say so if the trick has gone.
- Anything in the folder that isn't a trick that the keys could make counts as damaged, including a link, a subfolder or some other document. Names that begin with a dot are passed over. The list counts the damaged files, and names the first. A file that can't be read counts for as long as that lasts, so a trick may be kept beside it under the same name.
- A new file's name is up to 40 characters of the trick's name, in lower-case letters, digits and hyphens, then a number and 12 random hex digits. A file is never renamed.
- A trick's name is the one inside its file, so files may be renamed or copied in. If two then have one name, both are listed, and `x` removes just the one that's selected.
- A name that's too long for a row of the list or the footer ends in "…" there, as does one of over 400 columns in a question. It's kept whole.
