# Notes

## Open questions about the spec
None.

## Rules that must always hold
1. I'm charged the prices, pack sizes and offers that were on the screen when I typed my basket's first character.
2. No item counts toward two offers.
3. The register charges for exactly the packs that I typed, at the lowest total that the offers allow, and its receipt adds up.
4. The "cheapest basket" fills the list, and nothing that I could type fills it for a cent less.
5. If I type the cheapest basket, I'm charged just what the game said it costs.
6. Only a basket that fills the list scores. Only a cheapest one gets full marks, and paying more never scores more.
7. A label's note tells me how it differs from the label that I saw before it.
8. One doubled Enter never takes me past a receipt or the results.
9. I'm never charged for a pack whose letter I didn't type.
10. In rush hour, my clock is always 90 seconds, plus what my receipts earned, less what they lost and the time that I spent shopping, and never below zero.
11. A saved run leaves its table only when five others rank above it.
12. Rush hour charges and scores a basket just as the ordinary game does.
13. Opening the rules and putting them away never changes my basket, my score or the saved runs.
14. A second spent on the rules while I'm shopping costs just what any other second of shopping does.
15. Typing over the rules never gives me a basket with its beginning missing.
16. Pressing q never loses me a run without warning.
17. One doubled Enter or Esc over the rules never rings up or empties my basket.

## Other rules
- The first list is always fourteen eggs and two kilos of rice. The first three lists have two products, and later ones have three.
- A change gives one pack a new size and price, and another a new price. It also moves a three-for-two or draws a coupon, which may happen to be the same one. The mints never change.
- While a basket is being typed, the screen goes on showing the prices that it holds. Any character but ? starts a basket, even a space, and deleting all of it lets the prices go.
- There's no grace period after a change. A first character holds the labels that were drawn last, and README.md gives the limit for slow terminals.
- A late basket is accepted, at its held prices, and only misses the star. Each list has a deadline, which in rush hour is the run's clock, so that nobody can hold prices for ever.
- The notes, and NEW COUPON, compare the labels on the screen with the set that was on the screen before them, however many changes passed unseen. What changed and changed back gets no note. That goes for changes behind the rules too. If no change passed during a hold, emptying the basket leaves the notes as they were.
- A label has one note at most: "new size", or else an arrow with the change in its price, or else "offer over".
- A basket that's mistyped or doesn't fill the list is refused with the reason, and can be mended. The clock keeps running. A mistake is named as soon as it's typed, unless it's a number that's still waiting for its letter.
- The coupon is an offer, so packs in a 3 for 2 don't count toward its minimum spend. The register skips a 3 for 2 when reaching the coupon saves more.
- A basket holds at most 99 of each pack, and so does the cheapest one.
- The running total isn't shown, since working it out is the game.
- Lost points are rounded up, so a cent over scores 99. Half as much again as the cheapest scores 0.
- When time runs out, a number at the very end that's still waiting for its letter is left out, though Enter refuses one. A basket that then fills the list is rung up at its held prices, with no star, and the receipt says if a number was left out. One that doesn't scores 0. So does one with any other mistake, such as a number over 99, and the receipt names it.
- For half a second after a receipt or the results appear, Enter and q do nothing. After a time-out the pause is a second and a half. An ignored key is dropped, and doesn't lengthen the pause. Ctrl-C quits even during a pause. The opening rules and a new list have no pause.
- A pause runs on behind the rules, where it stops q but not ?, Esc or Enter. An Enter that puts the rules away from a receipt or the results leaves at least half a second of pause, for rule 8. Esc and ? add none, however often they're pressed.
- Enter and Esc each have their own half second after they bring back the shelves, and the other key acts as usual. ? neither ends that time nor lengthens it. If ? brings the rules up again meanwhile, the key still puts them away, and starts its half second afresh. An Esc that empties the basket counts as deleting.
- While I'm shopping, typing or deleting over the rules puts them away and edits the basket, unless they hide new labels from an empty one. Ctrl-U counts as deleting, and q as typing. Over a receipt or the results, only ?, Esc, Enter, q and Ctrl-C do anything.
- The rules that ? brings back leave out the score to beat, and the warning that runs won't be saved. Once the ordinary game's first list is over, they say that the eggs and rice are list 1, and not that I need them.
- A receipt ends with what's spare of the list's products. If there's none, it says so, and names any mints.
- A receipt that's too long for the window is drawn without its border and title, so that it keeps every row.
- The clock, which also times those pauses, stops while the game is suspended, while a busy machine holds it up, and while its window is too small. A run whose clock was stopped is saved like any other. In a window that's too small, the game's keys do nothing, even q, and Ctrl-C quits.
- Pasted text is ignored. Outside a pause, the q key quits from the opening rules, a receipt or the results, but asks first in the middle of a run, even one with no points. The question takes the place of the line of keys, and stays until the next key. Only a small y answers it.
- Playing again moves on to the next shop number, in the same kind of game. The ordinary game neither reads nor saves the scores file.
- The r key only switches games on the opening rules screen.
- Rush hour's first five lists are the shop's ordinary ones, with the same labels. A seed gives the same lists and labels however they're played.
- Time is counted in beats of a tenth of a second, so the time that's taken for a list can be off by up to one beat.
- A receipt gives its whole loss, even if the clock had less than that left.
- A basket that's rung up because the clock ran out neither earns nor loses time, and has no star even if the labels never changed. It counts among the run's baskets, as one that scored 0 does. A list with no sale doesn't.
- The score to beat is the points of the best run at this pace. The file is read for it, and for the warning that runs won't be saved, each time that rush hour is chosen. Looking makes and changes nothing.
- The results show the table as it was when the run's last receipt appeared. They say so if the run scored 0 or didn't get in.
- The last receipt, and the rules over it, say that the run wasn't saved whenever the results will name a problem with the file. The warning on the opening rules doesn't stop a save from being tried.
- An empty scores file means no runs yet, as a missing one does. A missing folder isn't made, so the run isn't saved.
- A save waits up to five seconds for another game's, and the screen and keys wait with it. Ctrl-C quits at once, except that it waits for a save that's under way. A run that couldn't be saved isn't tried again, but the next run is.
