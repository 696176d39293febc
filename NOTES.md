# Notes

## Open questions
- SPEC.md doesn't say what form the match takes. This assumes one innings a side and six-ball overs, with or without a limit on the overs.
- SPEC.md doesn't say which Laws apply. This follows the 2017 Code as revised in 2022. So byes off a no-ball are byes, and after a catch the new batter takes the striker's end.

## Rules that must always hold
1. A ball that I've seen recorded is never lost, even if the battery dies.
2. Every run is credited once, to the right batter or kind of extra, and byes and leg byes never count against the bowler.
3. A run out is never the bowler's wicket.
4. Wides and no-balls don't advance the over.
5. Correcting one ball never changes another behind my back. If it casts doubt on who faced a later ball, or leaves an over short or long, I'm shown where, until I settle it.
6. Any change can be undone, and that puts the book back exactly as it was.
