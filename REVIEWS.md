# Reviews

## 2027-01-07: after the middling tide
**No bug found.** In keys below, `_` is Space.

### For the owner to decide
All of these are deliberate, and follow the rules in NOTES.md.

1. **He can say to take back when the beach can still be saved.** With `--beach 2 --seed 243 --tide middling`, type `jj_u` and then `h`. He "sees no way from here. Take back 1 minute". Yet `_k_jojupc_kojukop_jckc` goes on to save every boat, at minute 16. That win makes a crossing that undoes nothing, so it isn't a way back. It isn't rare: in 300 random games on the middling tide, a short search found a win from the first position with no way back in 34 on beach 2, none on beach 3 and 10 on beach 4. Doing as he says always wins, but a player may take his words to mean that the beach is lost.
2. **The middling tide isn't always halfway, as the ticket asks.** `--beach 8 --seed 4 --tide middling` shows 41 in Fulmar's row, where halfway is 40. This is the open question in NOTES.md. The water waited on 463 of 6,000 tangles of beach 8, on under 1 in 100 of beaches 6 and 7, and on none of beaches 1 to 5. No row waited more than 2 minutes.
3. **One stray key loses a beach's work.** With `--beach 2 --seed 1`, type `j_ju`, then `n` and `z`: "There's no move to take back." r and t don't ask first either. n is next to j and h on the keyboard, and the only way to get the old tangle again is to quit and give its seed.

### What was tried
- **The built program, on a terminal.** 240 games on random seeds, beaches 2 to 8 and all three tides, each with up to 25 random keys and then the hints. The crossings were read off the screen and checked against a separate model of rope. Every game was saved, and only a first hint said to take back.
- **Odd input.** Bad options, no terminal, n on the largest seed, keys during the help and the replay, keys on a saved or lost beach, pasted text, Alt and Ctrl keys, sizes from 1 by 1 to 300 by 100, a tangle too wide to show, and signals.
- **The tides,** through a caller that isn't committed: 136,000 tangles over all eight beaches. The search for a spring tide never failed, and the old fisher always coiled each line in its row's last minute. The slowest middling beach took 0.18 s.
- **Slow hints.** A search for the keys that make a hint slowest, on 60 hurricanes, got to 0.15 s.
- **Pulls.** In 2 million random tangles, one pull cleared every loose line, and never made two lines cross more often. A pull can leave a tangle that real rope would shake out altogether, but the smallest that was found has 16 crossings on four lines, and wasn't reached in play.

## 2027-01-07: a second look
**One bug.** In keys below, `_` is Space.

### A pull can leave crossings that were walked back
Rule 3 in NOTES.md says, "If I walk a line back the way it came and pull, that crossing goes." That isn't always so when more than one crossing is walked back before the pull. Each case below was seen in the built program. In each, the pull redraws crossings that the player never touched, and leaves more than the tangle began with. A second p says that "every crossing holds".

1. **Out across two lines, and straight back.** With `--beach 5 --seed 30`, which starts with 11 crossings, type `jj_ookoop`. That carries an end down over two lines, back up over the same two, and pulls. All four new crossings were walked back, so 11 should be left. The game says that "2 crossings slide free", and leaves 13. Petrel's line still dips to the bottom row and back.
2. **The same, on an early beach.** With `--beach 3 --seed 1`, which starts with 6, type `_oookoop`. That carries an end over three lines and back over two, so 7 should be left. The game leaves 9.
3. **One mistake, put right, spoils a good move.** With `--beach 8 --seed 688`, which starts with 21, `jjjjj_kup` undoes a crossing and leaves 20. `jjjjj_uuup` ducks under the line below and straight back, and then makes the same move. It should leave 20 too, but leaves 22.

How often: on seeds 0 to 999, an end was carried from the start across up to three lines and straight back, in every way that the ordinary tide allows, and then pulled. Some such trip added crossings on 128 tangles of beach 5, on 45 to 50 of each of beaches 6 to 8, and on none of beaches 1 to 4. That's about 1 trip in 430 on beach 5. Longer detours do it from beach 2 on.

The owner accepted that a pull isn't a full search, but said that it removes what rule 3 lists. README.md's proved lines are still true, since they cover just one crossing out and back, or walking back a tangle that's tight. So they say less than rule 3. Taking back gets the player out of it, and no pull was found that left a crossing once every one had been walked back.

### What was tried
- **Mistakes that are walked back,** through a caller that isn't committed: 1,500 seeds on each of beaches 2 to 8, with one to four stray crossings. Every crossing was then walked back in turn, with a trial pull after each. This found the bug.
- **The ticket's cases,** in the built program: the countdowns, hints and offers of all six, though not case 3's win at minute 53. All were right.
- **Old seeds.** On 48 random seeds over all eight beaches, the ordinary and spring tides showed the same tangle and countdowns as a build from before the middling tide.
- **Two things at once.** Keys in one burst that open and close the help or the replay, shrinking the terminal during each and typing, and a hint kept through a whole replay. The player's work was never touched.
- **Other terminals.** The help at 12 to 24 rows, `NO_COLOR`, `TERM` of linux, vt100 and dumb, the C locale, and a terminal that's closed under the game.
- **A long sitting.** About 10,000 keys on hurricanes kept memory near 3 MB, and an idle game uses under 1% of a processor.
