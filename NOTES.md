# Notes

## Open questions about the spec
None.

## Rules that must always hold
1. I'm charged the prices, pack sizes and offers that were on the screen when I typed my basket's first character.
2. No item counts toward two offers.
3. The register charges for exactly the packs that I typed, and never for one whose letter I didn't type. It charges the lowest total that the offers allow, and its receipt adds up.
4. The "cheapest basket" fills the list, and nothing that I could type fills it for a cent less. If I type it, I'm charged just what the game said it costs.
5. Only a basket that fills the list scores. Only a cheapest one gets full marks, and paying more never scores more.
6. A label's note tells me how it differs from the label that I saw before it.
7. One doubled Enter never takes me past a receipt or the results, and one doubled Enter or Esc over the rules never rings up or empties my basket.
8. In rush hour, my clock is always 90 seconds, plus what my receipts earned, less what they lost and the time that I spent shopping, and never below zero.
9. A saved run leaves its table only when five others rank above it.
10. Rush hour charges and scores a basket just as the ordinary game does.
11. Opening the rules and putting them away never changes my basket, my score or the saved runs. A second spent on them while I'm shopping costs just what any other second of shopping does.
12. Typing over the rules never gives me a basket with its beginning missing.
13. Pressing q never loses me a run without warning.

## Other rules
These are the ones that neither SPEC.md nor README.md gives.

### The shop
- The first list is always fourteen eggs and two kilos of rice. The first three lists have two products, and later ones have three.
- A change gives one pack a new size and price, and another a new price. It also moves a three-for-two or draws a coupon, which may happen to be the same one. The mints never change.
- A label has one note at most: "new size", or else an arrow with the change in its price, or else "offer over". NEW COUPON marks a coupon that differs from the one that I saw last. What changed and changed back unseen gets no note. If no change passed during a hold, emptying the basket leaves the notes as they were.
- Playing again moves on to the next shop number, in the same kind of game. Shop 0 follows shop 4294967295.

### Baskets and receipts
- Any character but ? starts a basket, even a space or a q. Ctrl-U empties it, and counts as deleting. Pasted text is ignored.
- A mistake is named as soon as it's typed, unless it's a number that's still waiting for its letter, which Enter refuses. The clock keeps running after a refusal.
- A time-out's receipt says if a number was left out, and names any other mistake.
- A receipt ends with what's spare of the list's products. If there's none, it says so, and names any mints.
- A receipt that's too long for the window is drawn without its border and title, so that it keeps every row.

### The rules screen, pauses and time
- The rules that ? brings back leave out the score to beat, and the warning that runs won't be saved. Once the ordinary game's first list is over, they say that the eggs and rice are list 1, and not that I need them. Over a receipt or the results, only ?, Esc, Enter, q and Ctrl-C do anything.
- A pause drops just its own keys, and the opening rules and a new list have none. On the shelves, Enter and Esc each have their own, and an Esc that empties the basket counts as deleting. A pause runs on behind the rules, where it stops q but not ?, Esc or Enter. An Enter that puts the rules away leaves at least half a second of pause, and so does an Esc that brings back the shelves. Any other Esc adds none.
- Time is counted in beats of a tenth of a second, so the time that's taken for a list can be off by up to one beat. The clock also stops while a busy machine holds the game up. A pause stops then too, and while the game is suspended or its window is too small. In a window that's too small, no key but Ctrl-C does anything in the game, even q.

### Rush hour
- A receipt gives its whole loss, even if the clock had less than that left.
- A run's baskets include one that scored 0, and one that was rung up because the clock ran out, but not a list with no sale.
- q asks even in a run with no points. The question takes the place of the line of keys, and stays until the next key. Only a small y answers it.
- The score to beat is the points of the best run at this pace. The file is read for it, and for the warning that runs won't be saved, each time that rush hour is chosen. The warning doesn't stop a save from being tried.
- The results show the table as it was when the run's last receipt appeared. They say so if the run scored 0 or didn't get in. Whenever they'll name a problem with the file, the rules over the last receipt also say that the run wasn't saved.
- An empty scores file means no runs yet, as a missing one does. A missing folder isn't made, so the run isn't saved.
- The screen and keys wait for a save. A run that couldn't be saved isn't tried again, but the next run is.
