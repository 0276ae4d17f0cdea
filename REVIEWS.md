# Reviews

## 2027-01-07, at f53b468
**No bug found.**

### For the owner to decide
NOTES.md or README.md names the first three gaps. Each case was seen in the built program.

1. **The keystroke that's lost over the rules can change a basket without a refusal.** With `--seed 42`, start list 1, press ?, wait nine seconds, and type `3a 2b f` and Enter. The game rings up `a 2b f`. The line under the rules warns of the lost key, but the ticket asked that none be lost. Losing it also does little for someone who types straight on: the second key holds the new prices, a tenth of a second after they appear. This is the open question in NOTES.md.
2. **Stopping the clock buys thinking time, even for a run that's saved.** With `--rush --seed 42`, start list 1, note the labels, and press Ctrl-Z. After 20 seconds, `fg` and `c 2d e` give 100 points, a star and 60 seconds, with one second gone from the clock. Making the window 21 rows high does the same. Nothing marks a run that was stopped.
3. **A save that has to wait can lose the run, and holds up Ctrl-C.** With the scores file's lock held by another process, the last Enter of a run froze the screen for five seconds. The results then said "This run wasn't saved: it's busy", with no way to try again. A Ctrl-C during the wait took effect only at its end, though NOTES.md also says that it "always quits at once". This needs another game to be stuck in the middle of its save.
4. **A doubled key over the rules reaches the basket.** While shopping, type `c f` and ?. Esc twice empties the basket and lets its prices go, and Enter twice rings it up. Rule 8 guards only receipts and the results against a doubled key.

### What was tried
All but the last of these were on the built program, in a pseudo-terminal.
- **Totals.** A bot played 32 shops in both games, and opened the rules before and during its baskets. It read the labels from the screen, and had its own register and search. All 339 receipts agreed with it on both totals, the points and rush hour's seconds.
- **Time.** Rush hour's 90 seconds took 90.0 when idle, when reading, and when ?, ? and Esc, or a letter was pressed 30 times a second. With the terminal's output stopped for 12 seconds, a first character held labels that hadn't appeared, as README.md warns.
- **Keys.** Capitals, leading zeros, 0 and 100 of a pack, accents, wide characters, bytes that aren't UTF-8, arrows, a paste, 5,000 spaces, 99 of every pack, resizing, a hangup, and options just outside their limits.
- **The scores file.** Cut short, replaced or removed during a run, a folder, a device, a hard link, and symbolic links that work, dangle or loop. Also no home folder, a full table of ties, Ctrl-C straight after the last Enter, and five games ending at once. Each run that earned a place was saved once, or the results said why it wasn't.
- **The search,** through a caller that isn't committed. Of 180,000 sets of labels for three products, none panicked, and the slowest took 90 ms to change and solve.

## 2027-01-07, second review, at 2309192
**One small bug found.** It costs no points, time on the clock or saved runs.

### Bugs
1. **Holding down ? on a new receipt stops its pause from running out.**
   - **Input.** With `--seed 42`, start list 1 and ring up `c 2d e`. As the receipt appears, press ? 90 times at 30 a second, as a held key repeats, which leaves the receipt in view. Then press Enter, or q.
   - **Right answer.** Enter starts list 2, and q quits, since the receipt is three seconds old. README.md gives the pause as half a second. NOTES.md says that it "runs on behind the rules", and that "Esc and ? add none".
   - **What it did.** It ignored the key, in every try. An Enter 0.35 s after the last ? was ignored too, and one after 0.7 s worked. On a time-out's receipt, with `--seconds 1`, Enter was still ignored at 4.2 s. Holding a in place of ? didn't lengthen the pause, and one ? and Esc made no difference that I could measure.

### For the owner to decide
The first review's four questions still stand. These two were also seen in the built program.

1. **A run that couldn't be saved can be lost without a word.** With `--rush --seed 42 --scores no/x`, where there's no folder `no`, ring up `c f`, and then `9c 9f` or `9c 9f 9i` until the run ends. Press q on the last receipt, as its line of keys offers. The program exits with 0, and never says that the run wasn't saved, since only the results do. The opening rules give no warning either, even when the file has just been read and refused, as one that holds only a newline is.
2. **One q on a receipt throws away a run that's under way.** With `--rush --seed 42`, ring up `c 2d e`, wait a second, and press q. The game ends at once, and its 100 points aren't saved. That's deliberate, but nothing asks first, and q is next to a on the keyboard.

### What was tried
All of it was on the built program, in a pseudo-terminal or tmux.
- **The ticket's eight cases,** in real time. All gave what the ticket says.
- **The labels' notes.** A bot typed, deleted and opened the rules at random in both games, and compared 700 changes with the shelves that it had seen last. All agreed. When it sent several keys in one write, such as `??`, 12 of 664 didn't, and spacing them 40 ms apart removed those. README.md names that gap between what's taken as shown and what's seen.
- **The clock** kept time in windows of up to 1000 by 500, during constant resizing, with Esc, Enter or Ctrl-L held, and during repeated or unfinished pastes.
- **Keys,** on the shelves and over the rules. Esc followed at once by another key, each way of sending Enter, control keys, terminal reports, and characters with no width.
- **Terminals.** No TERM, a dumb one, no color, no size, tiny windows, and redirected input or output. Also Ctrl-Z followed by `bg`, a resize and `fg`, or by `kill`. With no shell to return to, Ctrl-Z leaves the screen and stops the clock for a second, which is one more way to the first review's second question.
- **The scores file's name and contents.** Names that are relative, very long or not UTF-8, odd values of HOME, and a folder that's made or replaced during a run. Tables that are out of order, too long or hold impossible numbers, a byte-order mark, deep nesting, 17 MB, and full tables for all 3,600 paces. Each run was saved with the file's permissions kept, or the results said why it wasn't.
- **Playing again** after shop 4294967295 gives the first labels of shop 0.
