# Notes

## Rules that must always hold
1. When I step over a line, mine lies on top, and when I duck under, it lies beneath. The screen shows it that way.
2. Pulling tight removes only crossings that real rope could slide out of. It never passes one line through another, or moves an end.
3. However many crossings I walk back before I pull, they all go, and a trip out and straight back never changes what the pull leaves. Every loose loop that I can see goes too, where two lines cross twice running with the same one on top and nothing crossing either in between. A pull never leaves more crossings than I'd get by taking out such loops, one after another. A line that only lies on top of the others, or only beneath, pulls clear once its end is back in its boat's row, unless lines from either side of that row cross each other.
4. I can coil a line when it has no crossings left, and never before.
5. Every tangle is made by moves that I could make, and reversing them saves every boat before the tide. The old fisher's best way, run backward, counts as those moves. So every tangle can be saved on all three tides, and the replay shows it.
6. The tide climbs row by row, and takes a boat only when the time shown for its row has run out. On the middling tide, no row floods sooner than on the spring tide, or later than on the ordinary one.
7. Past minute 0, taking back gives me exactly the beach that I had before my last move that took time, so it also undoes any picking up or putting down since. While a beach that I left by r, n or t is kept, z at minute 0 gives it back exactly.
8. A move that's refused costs me nothing. Watching the old fisher, or asking him for a hint, leaves my own work as it was.
9. Wherever I am, if I do what each hint says, I save every boat, and only the first hint can say to take back. He never says that while a way back is left.
10. A seed has the same tangles on all three tides. Those tangles and tides stay the same from one version of the game to the next.

## Other rules
Those marked "(owner)" were questions that the owner has settled.

### Moves
- A pull removes what rule 3 lists and most other slack, but it isn't a full search. So "every crossing holds" is sometimes said of a tangle that real rope could be worked shorter, such as beach 7 of seed 16 (owner).
- A pull that would remove nothing is refused.
- An end can only be carried across another line, and not into a row whose line is coiled. After a crossing the fisher keeps facing the same way, unless there's only a line to cross on the other side.
- Nobody can walk into a flooded row. When the water reaches the fisher in an empty row, they step up one for free.

### Tangles and tides
- If 1,000 storms in a row are too wide to show or can't be kept tight, the beach gets a gentle one, with each line hooked once around the one above. No seed is known to need that (owner).
- Of all the tides that climb row by row, flood no row later than the ordinary tide, and leave a way back from minute 0, the spring tide is the one whose top row floods soonest. On a tie, it's the one whose lowest row floods soonest, then the next up, and so on.
- If halfway leaves no way back, the middling tide's rows are settled from the lowest up. Each gets the first minute from halfway on that leaves one, with the rows above it still on the ordinary tide (owner).
- After the eighth beach, Enter gives another of the same size. That and n add one to the seed, which goes round to 0 after the largest.
- Restarting, switching tides and getting a new tangle don't ask first. The beach that they leave is kept even if it's saved or lost, and comes back with the fisher facing the same way and no hint showing.
- Nothing is saved between runs.

### The old fisher
- A way back keeps to the game's own rules. So it counts on the free step out of a flooded row, and on a pull that frees more than was undone. A crossing is left to undo until it's been walked back or pulled out, even one that the player made by mistake.
- A hint never counts on the kept beach. On a saved beach, it says that there's nothing left to do.
- A hint takes the place of the prompt until the next move that takes time, taking back or fresh start. Nothing else clears it.
- While he plays, s or Escape goes back and q quits. The game's other keys do nothing.

### The screen
- Every tangle starts out showing whole in 80 columns. The picture widens as the tangle does, and then draws it more tightly. When the terminal has no more room, which is past 14 crossings in 80 columns, it doesn't scroll. The part nearest the boats is hidden behind `┄` until a pull makes room (owner).
- On a saved beach the fisher is drawn on dry sand, which is just above the water if their row has flooded, even the top one. On a lost beach they may stand in the water (owner).
- Saving a beach offers t for the next harder tide, if there is one. When a saved beach is brought back, the words that say so take the place of the verdict.
- On a middling or spring tide, the top line says so in place of the game's name.
- The help opens by itself when the game starts on the first beach, and is titled "Over and Under" on every tide. In a terminal of 22 rows, it covers the top line (owner).
- In a terminal that's too small for the beach, the game says so and takes no key but q.
