# Notes

## Open questions
None.

## Rules that must always hold
1. No move loses or duplicates a card.
2. A trick is called certain only after all of its spectator's choices have been followed, and the finale worked every time.
3. A trick with too many choices is marked unchecked, and never certain. The toy never says that it may work while its example fails.
4. A spoiling example that's played or printed really fails when it's replayed, on an unchecked trick too.
5. The places marked for the chosen card are all the places where it could be, and no others.
6. The verdict on the screen and on the cue card is about the trick as it stands now.
7. The cards and words on the screen and the cue card tell of the trick that was checked. A member who follows them by hand gets the same result.
8. Neither the book nor `q` takes away a member's own trick without asking first. A trick is their own if it differs in any way from each of the book's.

## Other rules
- A packet has 2 to 52 cards and starts face down. A deal has 2 to 10 piles.
- Piles are dealt one card at a time from pile 1, without turning any over, so each pile is reversed. They may be uneven. Dealing off and the down-under deal also lay each card on top of the last.
- When their card's pile is put in its place, the other piles stay in order, first on top. The cue card says so if there are two or more of them.
- "Cut anywhere" moves at least one card and leaves at least one. A spectator's other free choices run from 1 to the size of the packet, so a free dealing off or turning over says "one or more" wherever it's worded.
- Choosing a card is a move like any other. A later choice replaces an earlier one.
- A finale promises one of three things: where the chosen card is, that it alone faces its way, or how many cards are face up.
- A trick is unfinished if a move or the finale needs more cards than there are, or a chosen card before there is one. It can be stepped through up to there. It's called unfinished even if it also has too many choices.
- The toy follows up to 500,000 choices for a trick. Those that leave the packet looking the same (the same places face up, and the chosen card in the same place) are followed on as one: each of a move's choices counts once for each way that the packet could look before it. So a trick with billions of ways to go can still be checked.
- Past the limit on choices, the example still plays, but no other places are marked and no spoiler is looked for. While the example's choices fail the finale, whichever step is selected, it's the unchecked trick's spoiler: the screen and the cue card say "Too many choices to follow, but this example fails.", the card lists it, and `s` plays it from the start.
- Every card and mark fits in a window of 80 by 24, where a whole deck leaves one or two rows for the moves. If a smaller window has no room for them all, it says so.
- A list of places that's longer than 100 characters gives way to a count of them. They're all still marked.
- Naming a trick keeps its example and step. After any other edit, or an undo, the example's spectator takes the middle choice at each move.
- No trick is kept between runs, so its cue card is its only record. That's printed on standard output, as the program ends.
- Before a member's own trick goes, by quitting or for one from the book, `p` prints its cue card and quits, `y` goes ahead, and Esc keeps it with its step and example. Only the trick on the table is asked about, and not those that undo would bring back. Ctrl-C quits without asking.
- A cue card carries its verdict, and a spoiling example if one is known. For a trick that can be spoiled, that's the checker's, whatever the example on the table is.
- A cue card that can't be printed, as on a full disk, is shown on standard error, and the program exits with 1.
