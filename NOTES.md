# Notes

## Open questions
- **How many choices are too many?** The spec gives no number. The toy follows up to 500,000 for a trick. Choices that leave the packet looking the same (the same places face up, and the chosen card in the same place) are followed on as one, so a trick with billions of ways to go can still be checked.
- **Where is a cue card printed?** On standard output, as the program ends, so that it can go to a printer or a file.
- **Should a trick be kept between runs?** The spec doesn't ask for that, so the toy touches no files. The cue card is a trick's only record.

## Rules that must always hold
1. No move loses or duplicates a card.
2. A trick is called certain only after all of its spectator's choices have been followed, and the finale worked every time.
3. A trick with too many choices is marked unchecked, and never certain.
4. A spoiling example really fails when it's replayed.
5. The places marked for the chosen card are all the places where it could be, and no others.
6. The verdict on the screen and on the cue card is about the trick as it stands now.
