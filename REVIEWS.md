# Reviews

## 2027-01-08, of commit 0cfafd2
**No bug found.** Everything below was tried on the built program, in a terminal.

### What was tried
- 400 random tricks of 2 to 52 cards, against a card-by-card model written for this review. The verdicts, the spoilers, the cards and marks at each step, `f` and the file kept after it all agreed.
- 100 series of 150 random keys, typed both slowly and in bursts. The screens and notebooks came out the same, with no panic.
- `f` twice, during play, before `u`, and on an unchecked trick.
- A whole deck with 188 free cuts, and with nine piles in any order. Each took about a second or less. A notebook of 5,000 tricks was listed in 0.1 s.
- Names with slashes, quotes, accents, emoji and control characters, and windows down to 40 by 12.
- Files that were cut short, doubled, copied, oddly named or saved with Windows line ends. Links, a pipe and a subfolder in the notebook, and a notebook that was reached by a link, locked, or deleted while in use.
- Two toys replacing and removing the same trick, and 40 kills during runs of keeps.
- Printing to a file, a pipe, a full disk and a closed pipe.

Not tried: Windows, a Mac, a memory stick, or files that the user has no permission to read.

### For the owner to decide
None of these breaks a rule in NOTES.md, but each can cost a member a trick. Each starts in a fresh toy with an empty notebook, where `b` `7` `a` `u` makes a trick of one's own.

1. **Opening a kept trick can end in replacing it.** Make a trick and press `k`. In a new run, make another by `b` `7` `a` `w`. Then press `o` and Enter to open the first, `k` to keep the second, and `y`. The first is gone for good, and never opens. The toy does ask, but both are called "My New Trick" and have 8 cards and 2 moves, and it doesn't say that the one to be replaced is the one being opened. Should it?
2. **Ctrl-C, or closing the window, loses an unkept trick.** Nothing is asked, kept or printed. A member may well press Ctrl-C to copy the cue card. Should Ctrl-C ask, as `q` does?
3. **A second `p` prints and quits.** Make a trick and press `p` `p`. The card is printed and the toy ends, with the trick unkept. The screen and README.md give only Enter for that, and a double tap leaves no time to read the warning. Should only Enter print there?
4. **A trick that only undo holds isn't asked about.** Make a trick, and look at one from the book by `b` `2` `y`. `u` would bring it back, but `q` quits without asking again. Is the one question enough?
