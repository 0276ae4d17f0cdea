# Reviews

## 2027-01-07, at f53b468
**No bug found.**

### For the owner to decide
NOTES.md or README.md names the first three gaps. Each case was seen in the built program.

1. **The keystroke that's lost over the rules can change a basket without a refusal.** With `--seed 42`, start list 1, press ?, wait nine seconds, and type `3a 2b f` and Enter. The game rings up `a 2b f`. The line under the rules warns of the lost key, but the ticket asked that none be lost. Losing it also does little for someone who types straight on: the second key holds the new prices, a tenth of a second after they appear. This is the open question in NOTES.md.
2. **Stopping the clock buys thinking time, even for a run that's saved.** With `--rush --seed 42`, start list 1, note the labels, and press Ctrl-Z. After 20 seconds, `fg` and `c 2d e` give 100 points, a star and 60 seconds, with one second gone from the clock. Making the window 21 rows high does the same. Nothing marks a run that was stopped.
3. **A save that has to wait can lose the run, and holds up Ctrl-C.** With the scores file's lock held by another process, the last Enter of a run froze the screen for five seconds. The results then said "This run wasn't saved: it's busy", with no way to try again. A Ctrl-C during the wait took effect only at its end, though NOTES.md also says that it "always quits at once". This needs another game to be stuck in the middle of its save.
4. **A doubled key over the rules reaches the basket.** While shopping, type `c f` and ?. Esc twice empties the basket and lets its prices go, and Enter twice rings it up. Rule 8 guards only receipts and the results against a doubled key.

### What was tried
All but the last of these were on the built program, in a pseudo-terminal.
- **Totals.** A bot played 32 shops in both games, and opened the rules before and during its baskets. It read the labels from the screen, and had its own register and search. All 339 receipts agreed with it on both totals, the points and rush hour's seconds.
- **Time.** Rush hour's 90 seconds took 90.0 when idle, when reading, and when ?, ? and Esc, or a letter was pressed 30 times a second. With the terminal's output stopped for 12 seconds, a first character held labels that hadn't appeared, as README.md warns.
- **Keys.** Capitals, leading zeros, 0 and 100 of a pack, accents, wide characters, bytes that aren't UTF-8, arrows, a paste, 5,000 spaces, 99 of every pack, resizing, a hangup, and options just outside their limits.
- **The scores file.** Cut short, replaced or removed during a run, a folder, a device, a hard link, and symbolic links that work, dangle or loop. Also no home folder, a full table of ties, Ctrl-C straight after the last Enter, and five games ending at once. Each run that earned a place was saved once, or the results said why it wasn't.
- **The search,** through a caller that isn't committed. Of 180,000 sets of labels for three products, none panicked, and the slowest took 90 ms to change and solve.
