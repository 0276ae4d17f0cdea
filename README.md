# Beat the Price Changes

A shopping arithmetic race for the terminal. Type the cheapest basket that fills a list, while pack sizes, prices and special offers change every eight seconds. The register then explains your total, beside the cheapest one.

    stet build
    tmp/main                  # needs a window of 80 by 22 or more
    tmp/main --seconds 20     # a gentler pace
    tmp/main --seed 42        # the same shop every time, to race a friend
    tmp/main --rush           # start with rush hour chosen

## How to play
- Each label has a letter. `3a d` is three of pack a and one of d, and so are `3ad` and `aaad`. Enter rings it up, Backspace deletes, Esc starts over and Ctrl-C quits.
- Your first character holds the prices on the screen, and those are what you pay.
- **? brings back the rules** while you shop, on a receipt or on the results. Another ?, Esc or Enter puts them away, and while you shop so does typing or deleting. The clock and the labels don't wait for you. If your basket is empty and the labels change behind the rules, your first character only brings back the shelves, so that you never hold prices that you haven't seen.
- **3 for 2:** of three identical packs, one is free.
- **The coupon** needs a minimum spend, and packs in a 3 for 2 don't count toward it. The register divides your packs between the offers in the way that costs you least. Extra packs, or mints, can make a basket cheaper.
- The ordinary game has five lists, and each lasts for six sets of labels. The cheapest basket scores 100, and each 1% over it costs 2 points. Ring up 80 points or more before the labels change again for a ★.
- If time runs out, what you've typed is rung up if it fills the list, without any number at the end that has no letter yet.
- Enter and q do nothing for half a second after a receipt or the results appear, or for a second and a half if time ran out. An Enter that puts the rules away from those screens starts the half second too.

## Rush hour
Press r on the opening rules screen, or start with `--rush`, to race on one clock. Baskets are charged and scored as usual.
- You start with 90 seconds, which pass only while you shop. Lists keep coming, and have no deadline of their own.
- The first list's target is 70 points, and each one after it is 2 higher, up to 100. A basket earns a second for each point over its target, or two with a ★. It loses a second for each point under, 30 at most.
- The run ends when the clock is empty. If it runs out while you shop, what you've typed is rung up as at any time-out, and earns points but no time.
- The five best runs are kept for each value of `--seconds`. More points rank higher, then more stars, then the earlier run. A run is saved when its last receipt appears, unless it scored 0.
- The tables are in `.beat-the-prices-scores` in your home folder, or in the file given by `--scores FILE`. Several games can share it. If it can't be read or saved, or holds anything else, it's left alone and the results say why.

## On a slow terminal
There's no grace period after a change: your first character holds the labels that the game drew last. They can differ from the ones that you saw if the key comes within about 0.15 s of a change, if your connection is slow, or if your terminal takes no output for over half a second. The screen then shows the prices that were held, and Esc lets them go.

## What's proved
For any shelves, list and basket:
- **Typing.** A character goes on the end of the basket, deleting takes off just the last one, and starting over empties it. The one exception is a first character after the labels have changed behind the rules, which isn't typed.
- **The shorthand.** Each letter takes the number just before it, or else one, of its own label's pack, and no two labels share a letter. A text is mistyped just when it has a character that's no letter on the shelves, digit, space, comma or plus, a number without its letter, or over 99 of a pack.
- **Held prices.** A basket's first character holds the prices that were shown last, never ones that the rules have kept out of sight, and they stay the same until it's emptied. The basket is charged at them, and compared with the cheapest basket at them. If the last labels run out with nothing typed, the cheapest basket is worked out at those.
- **What the notes compare with.** When one set of labels replaces another, it's compared with the set that was shown last, however many passed during a hold or behind the rules. Nothing else changes what it's compared with. Choosing a note's words is only tested.
- **The register** accepts a basket just when it isn't mistyped and it fills the list. When time runs out, it also accepts one whose only fault is a number at the end that's waiting for its letter, and leaves that number out. Any other scores 0. It charges for each typed pack once, either in a 3 for 2 or toward the coupon, and no other division of them costs less. It never charges for a pack whose letter wasn't typed, and a total is never negative.
- **The cheapest basket** fills the list, and no basket that fills it rings up for a cent less. A basket with the same packs is charged the same total.
- **Points.** A basket loses a point for each half a percent, or part of one, that it costs over the cheapest, down to 0. So it gets 100 just when it costs the same as the cheapest. For one list at the same prices, paying more never scores more.
- **The pause.** A receipt or the results start with a pause of half a second, or a second and a half after a time-out. Only passing time uses it up, and an Enter during it changes nothing, unless the rules are up. An Enter that puts them away from those screens leaves at least half a second of pause. That q does nothing then is only tested.
- **Reading the rules.** Opening them, or putting them away with ?, Esc or Enter, leaves the basket, the labels, the clocks, the score and what's waiting to be saved as they were. Time that passes behind them comes off the list's time just as it does without them, and a time-out replaces them with the receipt. That the labels change at the usual moments behind them is only tested.
- **The game's score** is the sum of its lists' points. A list's outcome is added once, when its basket is rung up or its time runs out, and stays until the next game.

All of those hold in both games. In rush hour:
- **The clock** is 90 seconds, plus what the receipts earned, less what they lost and the time that passed while a list was open, and never below zero. Each list has the target given above, and its receipt earns or loses what its points and star are worth, or nothing if the clock ran out. The run ends just when the clock is empty. Whether a basket beat the change is only tested.
- **The table** is in order, and has five runs at most. A new run goes below all that it doesn't outrank, and a run leaves only when five others rank above it. The other paces' tables stay as they were. Reading and writing their file is only tested.
- **Saving.** Only a run of rush hour that has ended is saved, at most once, with its own points, baskets, stars, shop and pace. Nothing else changes a file. That every such run does get saved, unless it scored 0, is only tested.

## Where the proofs stop
They start from an edit, an Enter, a call for the rules or an amount of time that's given to the game, and end at the receipts and points that it holds. They cover neither the keyboard nor what's drawn, so it's only tested that the held prices, and those that the notes compare with, are the ones that were on the screen. They don't rule out a panic. That the shop can fill the list is checked at run time, whenever the cheapest basket is worked out.

## What's only tested
- **All that's drawn.** Tests read each label's letter, size, price, badge and note, and the coupon, back from the screen after every change, with and without holds. They play whole games, and check each receipt row, score and cell of the results against the labels that were on the screen at the first character. The longest receipts are tried in the smallest window.
- Which key makes which edit or opens and closes the rules, that ? never gets into a basket, which mistake is named and when, and that the cheapest basket's printed shorthand reads back as that basket.
- **The scores file.** Tests run several games on one file at once, cut the power at each step of a save, fill the disk, and give it files that hold something else.
- That rush hour's first five lists and their labels are the ordinary ones, and that a seed gives the same later ones however they're played.
- Making up and changing the prices, how time is measured and when that stops, the stars, the ranks and the options.

The register, the cheapest basket and the points are also compared with a slow, plain model of the rules.
