# Reviews

## 2027-01-08, of commit 0cfafd2
**No bug found.** Everything below was tried on the built program, in a terminal.

### What was tried
- 400 random tricks of 2 to 52 cards, against a card-by-card model written for this review. The verdicts, the spoilers, the cards and marks at each step, `f` and the file kept after it all agreed.
- 100 series of 150 random keys, typed both slowly and in bursts. The screens and notebooks came out the same, with no panic.
- `f` twice, during play, before `u`, and on an unchecked trick.
- A whole deck with 188 free cuts, and with nine piles in any order. Each took about a second or less. A notebook of 5,000 tricks was listed in 0.1 s.
- Names with slashes, quotes, accents, emoji and control characters, and windows down to 40 by 12.
- Files that were cut short, doubled, copied, oddly named or saved with Windows line ends. Links, a pipe and a subfolder in the notebook, and a notebook that was reached by a link, locked, or deleted while in use.
- Two toys replacing and removing the same trick, and 40 kills during runs of keeps.
- Printing to a file, a pipe, a full disk and a closed pipe.

Not tried: Windows, a Mac, a memory stick, or files that the user has no permission to read.

### For the owner to decide
None of these breaks a rule in NOTES.md, but each can cost a member a trick. Each starts in a fresh toy with an empty notebook, where `b` `7` `a` `u` makes a trick of one's own.

1. **Opening a kept trick can end in replacing it.** Make a trick and press `k`. In a new run, make another by `b` `7` `a` `w`. Then press `o` and Enter to open the first, `k` to keep the second, and `y`. The first is gone for good, and never opens. The toy does ask, but both are called "My New Trick" and have 8 cards and 2 moves, and it doesn't say that the one to be replaced is the one being opened. Should it?
2. **Ctrl-C, or closing the window, loses an unkept trick.** Nothing is asked, kept or printed. A member may well press Ctrl-C to copy the cue card. Should Ctrl-C ask, as `q` does?
3. **A second `p` prints and quits.** Make a trick and press `p` `p`. The card is printed and the toy ends, with the trick unkept. The screen and README.md give only Enter for that, and a double tap leaves no time to read the warning. Should only Enter print there?
4. **A trick that only undo holds isn't asked about.** Make a trick, and look at one from the book by `b` `2` `y`. `u` would bring it back, but `q` quits without asking again. Is the one question enough?

## 2027-01-08, a second review, of commit 0dfe673
**One bug found.** This review looked where the first didn't, again on the built program in a terminal.

### The bug: changing one of two tricks with the same name destroys the other
**Input.** Start with two empty notebooks, mine and a friend's.
1. In mine, press `b` `7` `a` `u` `k` `q`. That keeps a "My New Trick" with a down-under deal.
2. In the friend's, press `b` `7` `a` `w` `k` `q`. That keeps a "My New Trick" that turns the packet over.
3. Copy the friend's file into my notebook, as `my-new-trick-2.txt`. README.md and NOTES.md both allow that.
4. In mine, press `o`, `↓` and Enter to open the friend's trick. Add a move by `a` `e`, and press `k`.
5. The toy says `The notebook already has a different "My New Trick" (8 cards, 2 moves).` Press `y`.

**The right answer.** My down-under trick is still in the notebook. Rule 9 keeps it until someone agrees to replace it. The question fits the trick that I've just opened and changed, and doesn't say that there are two, so my `y` was for that one.

**What it did.** It said `Kept "My New Trick".`, and wrote over my down-under trick, which I hadn't opened. The notebook now has the friend's trick twice, before and after the change. Mine is gone for good, and `u` doesn't bring it back.

If the copy is called `from-joan.txt` or `my-new-trick-1 (2).txt`, the same keys open my trick, and destroy the friend's. If the two tricks differ in their numbers of cards or moves, the toy still asks about the one that wasn't opened, and those numbers are the only hint.

### What else was tried
- The usual folder, with each variable set, and with ones that were unset, empty, relative, links or not UTF-8. Odd folders on the command line, and a cue card's file inside the notebook.
- Hand-edited files with extra, missing or repeated fields, numbers out of range, 100,000 levels of nesting, and UTF-16. Opening, replacing and removing a trick whose file's name isn't UTF-8.
- Replacing a file that has a hard link, and a replacement that fails on a limit to the file's size.
- Resizing from 1 by 1 to 400 by 120 and back, at the table and in eleven dialogs. Ctrl-Z and `fg` while naming, with output sent to a file.
- Pasting at the table and into a name, including line breaks, invisible characters and 20,000 letters.
- Shrinking a packet to 2 cards, mending its moves in the forms, and undoing it all. A spoiler played in real time, and scrolling a cue card of 41 moves.
- Tricks that leave a whole deck looking many different ways. The worst, with 128 moves, took 1.4 s and 500 MB.

Still not tried: Windows, a Mac, a memory stick, or files that the user has no permission to read.

### For the owner to decide
1. **Sharing a file can overwrite another trick.** README.md says that a file can be copied into another member's notebook. After steps 1 and 2 above, both members' files are called `my-new-trick-1.txt`, so a plain copy replaces one trick with the other. Should files have names that won't clash, or README.md warn of it?
2. **Making a trick's file read-only doesn't protect it.** `k` and `y` replaced one, with only the usual question. This was tried as root alone. Should the toy refuse?
