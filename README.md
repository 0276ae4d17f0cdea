# Beat the Price Changes

Beat the Price Changes is a game of mental arithmetic for the terminal. You get a shopping list, and you type the cheapest basket that fills it, while the shop changes its pack sizes, prices and special offers every eight seconds. The register then explains your total, beside the cheapest one.

## A first list
Build the game, and start shop 42 in a window of at least 80 by 22. This slows the labels down to one change in ten minutes, so that you have time to think.

    stet build
    tmp/main --seed 42 --seconds 600

Press Enter to leave the rules. You need fourteen eggs and two kilos of rice, and these are the shelves:

```
 Eggs             ╭ a ───────────────╮╭ b ───────────────╮╭ c ───────────────╮
 need 14 eggs     │ 4 eggs     $1.35 ││ 10 eggs    $3.60 ││ 18 eggs    $5.85 │
                  ╰──────────────────╯╰──────────────────╯╰──────────────────╯
 Rice             ╭ d ───── 3 FOR 2 ─╮╭ e ───── 3 FOR 2 ─╮╭ f ───────────────╮
 need 2 kg        │ 500 g      $1.70 ││ 1 kg       $2.75 ││ 2 kg       $4.55 │
                  ╰──────────────────╯╰──────────────────╯╰──────────────────╯
 Mints            ╭ g ───────────────╮╭ COUPON ──────────────────────────────╮
 not on the list  │ 20 mints   $0.60 ││ $3.00 off if you spend $12.00        │
                  ╰──────────────────╯╰ packs in a 3 for 2 don't count ──────╯
```

Pack c has enough eggs, and pack f has enough rice. Type `c f` and press Enter:

```
 $1.40 over the cheapest basket: 68 points
 You beat the change, but a ★ takes 80 points.
 ╭ Yours: c f ─────────────────────────╮╭ Cheapest: c 2d e ───────────────────╮
 │  1c 18 eggs @$5.85            $5.85 ││  1c 18 eggs @$5.85            $5.85 │
 │  1f 2 kg of rice @$4.55       $4.55 ││  2d 500 g of rice @$1.70      $3.40 │
 │ No coupon: $10.40 of $12.00 counts  ││  1e 1 kg of rice @$2.75       $2.75 │
 │ TOTAL                        $10.40 ││ Coupon: $12.00 of $12.00     -$3.00 │
 │ Spare: 4 eggs                       ││ TOTAL                         $9.00 │
 │                                     ││ Spare: 4 eggs                       │
 ╰─────────────────────────────────────╯╰─────────────────────────────────────╯
```

That scores 68 points out of 100. The cheapest basket is `c 2d e`, which pays more for its rice, but so reaches the coupon and gets $3.00 off. Press Enter for the next list, or q to quit.

## How to play
The ordinary game has five lists, and each lasts for six sets of labels. The game doesn't show a running total, since working it out is your job.

**Typing a basket.** Each label has a letter, and a number just before the letter takes that many packs. So `3a d` is three of pack a and one of d, and so are `3ad` and `aaad`. No basket, not even the cheapest, holds more than 99 of a pack. If yours is mistyped or doesn't fill the list, the register says why, and you can mend it.

| Key | What it does |
|-|-|
| Enter | It rings up the basket, or goes on to the next screen. |
| Backspace | It deletes the last character. |
| Esc | It empties the basket. |
| ? | It brings back the rules, or puts them away. |
| q | It quits from the opening rules, a receipt or the results. |
| Ctrl-C | It quits from anywhere. |

**Holding the prices.** Your first character holds the prices on the screen. They stay there, and are what you pay, even if the shop changes its labels before you finish. Emptying the basket lets them go.

**The offers.** No pack counts toward two offers, and the register divides your packs between them in the way that costs you least.
- With a **3 for 2**, one of every three identical packs is free.
- **The coupon** takes money off if you reach its minimum spend. Packs in a 3 for 2 don't count toward that, so the register skips a 3 for 2 if the coupon saves more.
- Buying more than you need can make a basket cheaper. In the example, `c f 3g` adds three packs of mints to reach the coupon, and costs $9.20.

**The score.** The cheapest basket scores 100 points. Each 1% over it costs 2 points, and the loss is rounded up. You also earn a ★ if you ring up 80 points or more before the labels change again.

**Running out of time.** What you've typed is rung up for you, without any number at the end that has no letter yet. It earns no ★, and it scores 0 if it's mistyped or doesn't fill the list.

**The options.** `--seconds N` changes the labels every N seconds, from 1 to 3600. `--seed N` chooses the shop, which has the same lists and labels however you play, so you can race a friend.

## Rush hour
In rush hour you race on one clock, for as many lists as you can. To choose it, start with `--rush`, or press r on the opening rules, which is the only place where r switches games. Baskets are charged and scored as usual, and the first five lists are the shop's ordinary ones.

- You start with 90 seconds, which pass only while you shop. Lists have no deadline of their own.
- The first list's target is 70 points, and each one after it is 2 higher, up to 100. A basket earns a second for each point over its target, or two with a ★. It loses a second for each point under, 30 at most.
- The run ends when the clock is empty. If it runs out while you shop, what you've typed is rung up as at any time-out, and earns points but no time.
- The five best runs are kept for each value of `--seconds`. More points rank higher, then more stars, then the earlier run. A run is saved when its last receipt appears, unless it scored 0.

## The fine points
**Reading the rules.** You can press ? while you shop, on a receipt or on the results, but the clock and the labels don't wait for you. Another ?, Esc or Enter puts the rules away, and while you shop so does typing or deleting. If your basket is empty and the labels change behind the rules, typing and deleting do nothing until you go back, and the line under the rules says so.

**Doubled keys.** Enter and q do nothing for half a second after a receipt or the results appear, or after Enter puts the rules away from them. The receipt after a time-out begins with a second and a half instead. Likewise, an Enter or Esc that brings back the shelves does nothing there for half a second, or until you type or delete.

**Quitting a run.** On any receipt but a run's last, or on the rules over it, q asks first. Then y quits and saves nothing, and any other key takes the question away and acts as usual. Ctrl-C never asks.

**Stopping the clock.** The clock stops if you suspend the game or make its window too small. Such a run is saved like any other.

**The scores file.** Only rush hour uses it. It's `.beat-the-prices-scores` in your home folder, or the file given by `--scores FILE`, and several games can share it. A save can wait up to five seconds for another game's, and Ctrl-C waits for a save that's under way. If the file can't be read or saved, or holds anything else, it's left alone. The last receipt then says that the run wasn't saved, and the results say why.

The opening rules warn that runs won't be saved if the file can't be read, holds something else or has no folder to go in. They only look, so they don't warn of a failure that only saving would reveal, such as a full disk or a folder that you can't write to.

**Slow terminals.** There's no grace period after a change, so your first character holds the labels that the game drew last. They can differ from the ones that you saw if the key comes within about 0.15 s of a change, if your connection is slow, or if your terminal takes no output for over half a second. The screen then shows the prices that were held, and Esc lets them go.

## What's proved
The proofs cover what the game does once it's told of a key or of time passing. They hold for any shelves, list and basket, but they don't rule out a panic. These are proved of both games:
- **Typing.** A character goes on the end of the basket, deleting takes off just the last one, and starting over empties it. There's one exception: if the basket is empty and the labels have changed behind the rules screen, typing and deleting change nothing at all. So a character that isn't typed leaves the rules up, and doesn't let the next one through.
- **The shorthand.** Each letter takes the number just before it, or else one, of its own label's pack, and no two labels share a letter. A text is mistyped just when it has a character that's no letter on the shelves, digit, space, comma or plus, a number without its letter, or over 99 of a pack.
- **Held prices.** A basket's first character holds the prices on the shelves, never ones that the rules screen is still hiding. They stay the same until the basket is emptied, and both your total and the cheapest are worked out at them. If the last labels run out with nothing typed, the cheapest basket is worked out at those.
- **The labels' notes,** which point out what has changed, compare each new set of labels with the set that was shown last, however many changes passed during a hold or behind the rules screen.
- **Ringing up.** On the shelves, and outside a pause, Enter rings up a basket just when it isn't mistyped and it fills the list. A time-out does the same, but first leaves out any number at the end that has no letter yet. If it can't ring up the basket, the list scores 0.
- **The register** charges for each typed pack once, either in a 3 for 2 or toward the coupon, and no other division of them costs less. It never charges for a pack whose letter wasn't typed, and a total is never negative.
- **The cheapest basket** fills the list, and no basket that fills it rings up for a cent less. If you buy the same packs, you pay the same total.
- **Points.** A basket loses a point for each half a percent, or part of one, that it costs over the cheapest, down to 0. So it gets 100 just when it costs the same as the cheapest. For one list at the same prices, paying more never scores more.
- **The game's score** is the sum of its lists' points. A list's outcome is added once, when its basket is rung up or its time runs out, and stays until the next game.
- **Reading the rules.** Opening and closing the rules screen changes no basket, label, clock, score or run that's waiting to be saved. While you shop, time behind it counts as any other does, and a time-out replaces it with the receipt.
- **Doubled keys.** Neither Enter nor q can leave a receipt or the results during the pauses that are given above. An Enter or Esc that has brought back the shelves changes nothing on them for its half second, and typing or deleting ends that time. Neither ? nor an ignored key changes how much of a pause is left.

These are proved of rush hour:
- **The clock** is 90 seconds, plus what the receipts earned, less what they lost and the time that passed while a list was open, and never below zero. Each list has the target given above, and its receipt earns or loses what its points and star are worth, or nothing if the clock ran out. The run ends just when the clock is empty.
- **Quitting.** Outside a pause, q asks on any receipt that leaves time on the clock, and doesn't quit there.
- **The table** is in order, and has five runs at most. A new run goes below all that it doesn't outrank, and a run leaves only when five others rank above it. The other paces' tables stay as they were.
- **Saving.** Only a run that has ended is saved, at most once, with its own points, shop and pace. Nothing else changes a file.

## What's only tested
- **The keyboard.** Tests check that each key does the right thing, that ? never gets into a basket, and what the key after q's question does.
- **The real clock.** Tests check that a second counts as a second, on the clock or in a pause, with or without the rules screen. They also check when time stops, and that the labels change at the usual moments behind the rules.
- **All that's drawn.** That includes q's question, the words of a label's note, which mistake is named and when, and that the labels that the game takes as shown are the ones on the screen. Tests read every label and the coupon back from the screen after each change, with and without holds. They play whole games, and check each receipt row, score and cell of the results against the labels that were on the screen at the first character. They type the cheapest basket's printed shorthand back in, try the longest receipts in the smallest window, and play the example above.
- **Stars and ranks.** Tests check whether a basket beat the change, how a run's baskets and stars are counted, and the rank on the results.
- **The shop.** Tests check how prices are made up and changed, that a seed gives the same lists and labels however they're played, and that rush hour's first five are the ordinary ones. That the shop can fill the list is checked at run time, whenever the cheapest basket is worked out.
- **The scores file.** Tests check that it's read and written correctly, and that every run that scored does get saved. They run several games on one file at once, cut the power at each step of a save, fill the disk, and give it files that hold something else. For a dozen kinds of file, they check the opening rules' warning and the last receipt against what reaches the disk.
- **The options.** Tests check what each one does, and that values out of range are refused.

Besides their proofs, the register, the cheapest basket and the points are compared with a slow, plain model of the rules.
