# Notes

## Rules that must always hold
1. A ball that I've seen recorded is never lost, and nor is any other change, even if the battery dies.
2. Any change can be undone, and that puts the book back exactly as it was.
3. Every run is credited once, to the right batter or kind of extra, and byes and leg byes never count against the bowler.
4. A run out is never the bowler's wicket.
5. Wides and no-balls don't advance the over.
6. Correcting one ball never changes another behind my back. If it casts doubt on who faced a later ball, or leaves an over short or long, I'm shown where, until I settle it. That goes for the batters whom I've chosen for the next ball too, until I close the innings. Settling a query never adds, loses or alters a run.
7. The batters and the bowler whom I chose stand, unless I choose again or am asked. The other batters bat in turn.
8. Penalty runs change no batter's or bowler's line on the card, and add none. That covers a batter who is on the card only for being next in, with two exceptions. If penalty runs win the match before any ball, openers who were never chosen leave the card, as they never batted. And if penalty runs that are inserted earlier, or given to the first side, change whether a wicket's ball was the winning one, the next batter walks in or doesn't to match.
9. The target always follows from the book as it is now, unless I typed it. Then it never changes behind my back, and I'm shown if its facts do.
10. Changing the overs or the target never adds, loses or alters a ball, and a number that I type for either is never scored as runs, even if it's refused.
11. Retiring at the score is never a wicket, and costs nobody a run or a ball. With "Retire at" blank, the book retires nobody, and changing that line by itself retires nobody and brings nobody back.
12. `o` never costs a side an over that it hadn't begun.

## Other rules
### Balls
- A 4 or a 6 off the bat is a boundary unless it's keyed as all run, or has a wicket.
- A no-ball is a ball faced, and a wide isn't. The columns wd and nb count runs.
- A batter who is run out is taken to have crossed on the run that failed. The fielder isn't recorded.
- The next ball is refused once a side is all out, its overs are up or the target is reached. `i` still inserts one if there's anyone to face it.
- A ball that's inserted, or amended from penalty runs, goes to the batters whom the ball before left there, and to the bowler of the ball after it in that over. The screen names them while an inserted ball is being keyed.
- A ball that's keyed while looking back changes nothing until the scorer says where it goes. So its prompt offers "striker" and "non-striker" with no names.

### Chosen batters
- `S`, `N` and `k` choose or keep whoever came in at that ball. That passes to the next ball if this one is removed, and to one that's inserted before it. `s` chooses only the ends, so after a correction `f` may give that batter's balls to whoever was next in turn.
- If the last ball is removed or amended to penalty runs, batters who were chosen or kept for it face the next, and take any query about them along, unless the scorer has chosen again since. If that ball had ended an over, they face the one that makes it up, by `f` or `i`, and otherwise change ends with the over. If a retirement after it has the batters otherwise, the retirement stays as it is and the choice is queried.
- A new batter or an opener who is replaced before a delivery, or by `S` or `N` on that delivery afterwards, leaves the card and keeps their turn. The replacement becomes the partner at any retirement, timing out or run out backing up since. If the replacement is the one who retired, the retirement names the other batter instead.
- If the next ball is keyed while its chosen batters are in doubt, it goes to them, and the query moves to that ball. A choice can't keep a side from being all out.
- Closing an innings drops the choice of batters for its next ball, and nobody can be chosen afterwards. One that's over but not closed, such as a chase that's won, keeps its choice, since a correction may restart it.

### Overs and bowlers
- An over is begun by any delivery, even a wide, or by a run out backing up, but not by a batter's retiring or being timed out. `o` says "An over already ends here" if it would finish an over, or either part of a split one, that hasn't begun. An over is finished if the card counts it, even if it's short.
- An over that the umpire miscounted counts as one over once it's kept, and can be a maiden, provided that it has a legal ball. Until then the bowler has just its balls. An over that two bowlers shared is nobody's maiden.
- The program asks who is bowling rather than give anyone two overs running, but it allows any choice.
- An over can't be reopened once the next has anything in it, even penalty runs. The missing ball can still be inserted.
- Reopening an over keeps the bowler of the next, however many overs back it goes. The program asks again only if that bowler then bowls the reopened over's last ball. If the reopened over is split, that bowler follows its second part.

### Queries
- Keeping a query holds only for the same facts. An agreed miscount lapses as soon as a correction changes that over's number of legal balls. `k` on a chase that runs on lapses for good once the target moves, another ball has the winning run, or the winning ball is amended or removed, but not if that ball goes to another batter or bowler.
- A batter who is out can't be kept at the crease.
- Only the first batter who is out of turn is queried, and only once the batters of every earlier ball are settled. A player who is added to the side wasn't passed over by anyone who had already come back.
- On a wicket, `f` changes who was bowled, caught and so on, but not who was run out or retired, so long as that batter is still one of the pair.
- If a ball is inserted just before one where the scorer swapped the ends, the swap is taken to come after the inserted ball. That's right for a missed single, and if the inserted ball doesn't change the ends, nothing is queried.
- A chase that runs on isn't queried for balls from before `O`, `T` or `f` last moved the target, or if rain ended it or the match is abandoned. That query doesn't take the cursor from the first innings, where the changed figures are, or from play. If that ball's batters are in doubt too, they're asked about first.
- A typed target's query lapses if its facts go back to what they were. `g` reaches it after the queries about balls, and `k` and `f` act on it only there.

### Retiring at the score
- Any change that takes a batter's runs on the card up to "Retire at" retires that batter: a new, amended or inserted ball, or `f`, `s`, `S` or `N` on an earlier one. That includes a batter who came back still below the score, but not one who was already out, or already retires before the next delivery. No correction moves the retirement afterwards.
- Nobody retires at or after a ball that ended the innings or the match. That's one that had the winning run, completed the last over, or was the last of an innings that was closed as all out or with its overs up. A declaration, a draw, rain, abandoning and a moved target aren't a ball's doing.
- A batter who reached the score and didn't retire stays in, even if a later change takes away the reason, such as by restarting the innings.

### Rain and the target
- The first side can't still bat once it's all out or its overs are up, even before `e`. So `O` is then for the chase alone, and it takes `u` to give the first side more overs. `T` has to wait for `e`.
- `O` doesn't restart an innings that was closed, and is refused once the match is abandoned.
- Only undoing frees the team sheets' limit once it's fixed. Putting the overs and the target back as they were doesn't.
- If corrections take every ball out of a first innings that rain ended, the worked target is the first side's total plus one.
- The runs required per over are rounded to the nearest hundredth, with a half going up.

### The result
- A win by wickets counts those in hand at the winning run. Later wickets are on the card, but don't reduce the margin, even once `k` has let them count.
- If the winning run came before `O`, `T` or `f` last moved the target, every ball still counts, and a batter who had walked in stays on the card. The win is by the wickets in hand when the target moved, going by the book as it's been corrected since, or by runs if the chase was all out.
- A chase that rain ends at or above its target wins by runs, even if penalty runs take it there.
- Penalty runs that take any other finished chase to its target win "by penalty runs" if it was all out, had had its overs or was ended as "nobody else can bat". If it was ended as a draw, they win by wickets.
- "Result in doubt" never has "(revised target)" after it.
- In an abandoned match, a side that hasn't batted gets no card. If it has only penalty runs, the scorecard gives those in a line.

### The screen and the files
- "Over 6, ball 3" counts everything that's written in the over, including wides.
- The list of changes has a revised target, which no card highlights. It mentions a change in the fall of wickets without the figures.
- Names have to be typed. Pasted text is ignored.
- `O` is lost if it comes within 50 ms of Esc, since that's how a terminal begins a function key.
- If the book can't be saved, scoring goes on under a warning, and saving is tried every second. `q` is refused meanwhile, and Ctrl-C prints the book and exits with 1.
- A book from an earlier program is brought up to date as it's opened, and so is its undo history. Batters who were chosen at penalty runs pass to the ball after them, and a closed innings loses its choice. A new batter counts as sent in if that ball's batters were chosen, swapped or kept, or if they came in out of turn with no query.
- An earlier program can't open a book that has today's penalty runs, an innings that rain ended or an abandoned match, and it drops any cut overs, typed target, "Retire at" or `k` on a chase that ran on.
