# Notes

## Open questions
None.

## Rules that must always hold
1. When I step over a line, mine lies on top, and when I duck under, it lies beneath. The screen shows it that way.
2. Pulling tight removes only crossings that real rope could slide out of. It never passes one line through another, or moves an end.
3. However many crossings I walk back before I pull, they all go, and a trip out and straight back never changes what the pull leaves. Every loose loop that I can see goes too, where two lines cross twice running with the same one on top and nothing crossing either in between. A pull never leaves more crossings than I'd get by taking out such loops, one after another. A line that only lies on top of the others, or only beneath, pulls clear once its end is back in its boat's row, unless lines from either side of that row cross each other.
4. I can coil a line when it has no crossings left, and never before.
5. Every tangle is made by moves that I could make, and reversing them saves every boat before the tide. The old fisher's best way, run backward, counts as those moves. So every tangle can be saved on all three tides, and the replay shows it.
6. The tide climbs row by row, and takes a boat only when the time shown for its row has run out. A move that's refused costs me nothing.
7. Past minute 0, taking back gives me exactly the beach that I had before my last move that took time. While a beach that I left by r, n or t is kept, z at minute 0 gives it back exactly.
8. Watching the old fisher, or asking him for a hint, leaves my own work as it was.
9. Wherever I am, if I do what each hint says, I save every boat, and after the first hint he never tells me to take back.
10. He never tells me to take back while a way back is left.
11. A seed has the same tangles on all three tides. Those tangles and tides stay the same from one version of the game to the next.
12. On the middling tide, no row floods sooner than on the spring tide, or later than on the ordinary one.

## Other rules
### Decided by the owner
- The tide's time is counted in moves, so the player may think for as long as they like.
- Both ends of every line stay where they are during a pull.
- When the tide reaches a line, its boat goes adrift and the beach is lost. The player can take moves back or start again.
- A pull removes what rule 3 lists and most other slack, but it isn't a full search. So "every crossing holds" is sometimes said of a tangle that real rope could be worked shorter, such as beach 7 of seed 16.
- A tangle that's wider than the terminal doesn't scroll. The part nearest the boats is hidden until a pull makes room.
- If 1,000 storms in a row are too wide to show or can't be kept tight, the beach gets a gentle one, with each line hooked once around the one above. No seed is known to need that.
- Where halfway leaves no way back, the middling tide's water waits, as given below.
- The old fisher may say that he sees no way where only a move that isn't part of a way back would save the beach.

### The old fisher and the tides
- A *way back* saves the beach from a given position, within its tide and by the game's rules, including the free step out of a flooded row. It coils the remaining lines from the lowest up. It crosses only to undo a crossing that has none left to undo further out on either of its rows. His *best way* is one that finishes soonest.
- A crossing is left to undo until it's been walked back or pulled out, and that includes the player's mistakes. His pulls are the game's own, so where one frees more than was undone, he counts on that.
- The replay plays his best way from minute 0 on the tide in play, and the verdict compares the player's time with it.
- Of all the tides that climb row by row, flood no row later than the ordinary tide, and leave a way back from minute 0, the spring tide is the one whose top row floods soonest. On a tie, it's the one whose lowest row floods soonest, then the next up, and so on.
- On the middling tide, each row floods halfway between its ordinary and spring minutes, rounded down. If that leaves no way back, the rows are settled from the lowest up. Each gets the first minute from halfway on that leaves one, with the rows above it still on the ordinary tide.
- t goes from ordinary to middling to spring, and back to ordinary. It starts the tangle afresh, and r, n and Enter keep the tide.
- Saving a beach offers t for the next harder tide, if there is one.
- A hint names the next move of a best way that takes time. If there's no way back, it gives the fewest minutes to take back to have one, and never counts on the kept beach. On a saved beach it says that there's nothing left to do.
- A hint takes the place of the prompt until the next move that takes time, taking back or fresh start. Picking up, putting down, turning with an end in hand, a move that's refused, the help and the replay don't clear it.
- On a middling or spring tide, the screen's top line says so in place of the game's name. The help is titled "Over and Under" on every tide.

### The rest
- A pull that would remove nothing is refused, so it costs no time.
- An end can only be carried across another line, and not into a row whose line is coiled.
- Nobody can walk into a flooded row. When the water reaches the fisher in an empty row, they step up one for free. On a saved beach they're on dry sand too, which is just above the water if their row has flooded, even the top one.
- After a crossing the fisher keeps facing the same way, unless there's only a line to cross on the other side.
- Every tangle starts tight, with every line crossed, and shows whole in 80 columns. The picture widens as the tangle does, and then draws it more tightly. Only when the terminal has no more room, which is past 14 crossings in 80 columns, is the part nearest the boats hidden behind `┄`.
- Taking back also undoes any picking up or putting down since that move.
- Restarting, switching tides and getting a new tangle don't ask first.
- A beach is kept even if it's saved or lost. It comes back with the fisher facing the same way, and with no hint showing. On a saved one, the words that say it's back take the place of the verdict.
- While the old fisher plays, s or Escape goes back and q quits. The game's other keys do nothing.
- In a terminal that's too small for the beach, the game says so and takes no key but q.
- The help opens by itself when the game starts on the first beach.
- After the eighth beach, Enter gives another of the same size. That and n add one to the seed.
- Nothing is saved between runs.
