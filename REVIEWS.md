# Reviews

## 2027-01-07: after the middling tide
**No bug found.** In keys below, `_` is Space.

### For the owner to decide
All of these are deliberate, and follow the rules in NOTES.md.

1. **He can say to take back when the beach can still be saved.** With `--beach 2 --seed 243 --tide middling`, type `jj_u` and then `h`. He "sees no way from here. Take back 1 minute". Yet `_k_jojupc_kojukop_jckc` goes on to save every boat, at minute 16. That win makes a crossing that undoes nothing, so it isn't a way back. It isn't rare: in 300 random games on the middling tide, a short search found a win from the first position with no way back in 34 on beach 2, none on beach 3 and 10 on beach 4. Doing as he says always wins, but a player may take his words to mean that the beach is lost.
2. **The middling tide isn't always halfway, as the ticket asks.** `--beach 8 --seed 4 --tide middling` shows 41 in Fulmar's row, where halfway is 40. This is the open question in NOTES.md. The water waited on 463 of 6,000 tangles of beach 8, on under 1 in 100 of beaches 6 and 7, and on none of beaches 1 to 5. No row waited more than 2 minutes.
3. **One stray key loses a beach's work.** With `--beach 2 --seed 1`, type `j_ju`, then `n` and `z`: "There's no move to take back." r and t don't ask first either. n is next to j and h on the keyboard, and the only way to get the old tangle again is to quit and give its seed.

### What was tried
- **The built program, on a terminal.** 240 games on random seeds, beaches 2 to 8 and all three tides, each with up to 25 random keys and then the hints. The crossings were read off the screen and checked against a separate model of rope. Every game was saved, and only a first hint said to take back.
- **Odd input.** Bad options, no terminal, n on the largest seed, keys during the help and the replay, keys on a saved or lost beach, pasted text, Alt and Ctrl keys, sizes from 1 by 1 to 300 by 100, a tangle too wide to show, and signals.
- **The tides,** through a caller that isn't committed: 136,000 tangles over all eight beaches. The search for a spring tide never failed, and the old fisher always coiled each line in its row's last minute. The slowest middling beach took 0.18 s.
- **Slow hints.** A search for the keys that make a hint slowest, on 60 hurricanes, got to 0.15 s.
- **Pulls.** In 2 million random tangles, one pull cleared every loose line, and never made two lines cross more often. A pull can leave a tangle that real rope would shake out altogether, but the smallest that was found has 16 crossings on four lines, and wasn't reached in play.
