# Beat the Price Changes

A shopping arithmetic race for the terminal. Type the cheapest basket that fills a list, while pack sizes, prices and special offers change every eight seconds. The register then explains your total, beside the cheapest one.

    stet build
    tmp/main                  # needs a window of 80 by 22 or more
    tmp/main --seconds 20     # a gentler pace
    tmp/main --seed 42        # the same shop every time, to race a friend
    tmp/main --rush           # start with rush hour chosen

## How to play
- Each label has a letter. `3a d` is three of pack a and one of d, and so are `3ad` and `aaad`. Enter rings it up, Backspace deletes, Esc starts over and Ctrl-C quits.
- Your first character holds the prices on the screen, and those are what you pay.
- **? brings back the rules** while you shop, on a receipt or on the results. Another ?, Esc or Enter puts them away, and while you shop so does typing or deleting. The clock and the labels don't wait for you. If your basket is empty and the labels change behind the rules, typing and deleting do nothing until you go back, and the line under the rules says so.
- **3 for 2:** of three identical packs, one is free.
- **The coupon** needs a minimum spend, and packs in a 3 for 2 don't count toward it. The register divides your packs between the offers in the way that costs you least. Extra packs, or mints, can make a basket cheaper.
- The ordinary game has five lists, and each lasts for six sets of labels. The cheapest basket scores 100, and each 1% over it costs 2 points. Ring up 80 points or more before the labels change again for a ★.
- If time runs out, what you've typed is rung up if it fills the list, without any number at the end that has no letter yet.
- Enter and q do nothing for half a second after a receipt or the results appear, or for a second and a half if time ran out, however often you press ?. An Enter that puts the rules away from those screens starts the half second too.
- For half a second after Enter or Esc brings back the shelves, that same key does nothing there, so a doubled one can't ring up or empty your basket. Typing or deleting ends that time at once, and the clock and the labels run on.

## Rush hour
Press r on the opening rules screen, or start with `--rush`, to race on one clock. Baskets are charged and scored as usual.
- You start with 90 seconds, which pass only while you shop. Lists keep coming, and have no deadline of their own.
- The first list's target is 70 points, and each one after it is 2 higher, up to 100. A basket earns a second for each point over its target, or two with a ★. It loses a second for each point under, 30 at most.
- Suspending the game, or making its window too small, stops the clock. Such a run is saved like any other.
- The run ends when the clock is empty. If it runs out while you shop, what you've typed is rung up as at any time-out, and earns points but no time.
- On any receipt but the run's last, or on the rules over it, q asks first. Then y quits and saves nothing, and any other key takes the question away and acts as usual. Ctrl-C never asks.
- The five best runs are kept for each value of `--seconds`. More points rank higher, then more stars, then the earlier run. A run is saved when its last receipt appears, unless it scored 0. Ctrl-C waits for a save that's under way, which can itself wait up to five seconds for another game's.
- The tables are in `.beat-the-prices-scores` in your home folder, or in the file given by `--scores FILE`. Several games can share it. If it can't be read or saved, or holds anything else, it's left alone, the last receipt says that the run wasn't saved, and the results say why.
- The opening rules warn that runs won't be saved if the file can't be read, holds something else or has no folder to go in. They only look, so they don't warn of a failure that only saving would reveal, such as a full disk or a folder that you can't write to.

## On a slow terminal
There's no grace period after a change: your first character holds the labels that the game drew last. They can differ from the ones that you saw if the key comes within about 0.15 s of a change, if your connection is slow, or if your terminal takes no output for over half a second. The screen then shows the prices that were held, and Esc lets them go.

## What's proved
For any shelves, list and basket:
- **Typing.** A character goes on the end of the basket, deleting takes off just the last one, and starting over empties it. The one exception: if the basket is empty and the labels have changed behind the rules screen, typing and deleting change nothing at all. So a character that isn't typed leaves the rules up, and doesn't let the next one through.
- **The shorthand.** Each letter takes the number just before it, or else one, of its own label's pack, and no two labels share a letter. A text is mistyped just when it has a character that's no letter on the shelves, digit, space, comma or plus, a number without its letter, or over 99 of a pack.
- **Held prices.** A basket's first character holds the prices on the shelves, never ones that the rules screen is still hiding. They stay the same until the basket is emptied, and both your total and the cheapest are worked out at them. If the last labels run out with nothing typed, the cheapest basket is worked out at those.
- **The labels' notes** compare each new set of labels with the set that was shown last, however many changes passed during a hold or behind the rules screen. Choosing a note's words is only tested.
- **Ringing up.** On the shelves, and outside a pause, Enter rings up a basket just when it isn't mistyped and it fills the list. A time-out does the same, but first leaves out any number at the end that has no letter yet. If it can't ring up the basket, the list scores 0.
- **The register** charges for each typed pack once, either in a 3 for 2 or toward the coupon, and no other division of them costs less. It never charges for a pack whose letter wasn't typed, and a total is never negative.
- **The cheapest basket** fills the list, and no basket that fills it rings up for a cent less. If you buy the same packs, you pay the same total.
- **Points.** A basket loses a point for each half a percent, or part of one, that it costs over the cheapest, down to 0. So it gets 100 just when it costs the same as the cheapest. For one list at the same prices, paying more never scores more.
- **The pauses.** Neither Enter nor q can leave a receipt or the results in their first half second, or a second and a half after a time-out. Nor can they for half a second after an Enter has put the rules screen away. For half a second after Enter or Esc brings back the shelves, that same key changes nothing on them, and typing or deleting ends that time. Neither ? nor an ignored key changes how much of a pause is left.
- **Reading the rules.** Opening and closing the rules screen changes no basket, label, clock, score or run that's waiting to be saved. While you shop, time behind it counts as any other does, and a time-out replaces it with the receipt. That the labels change at the usual moments behind it is only tested.
- **The game's score** is the sum of its lists' points. A list's outcome is added once, when its basket is rung up or its time runs out, and stays until the next game.

All of those hold in both games. In rush hour:
- **The clock** is 90 seconds, plus what the receipts earned, less what they lost and the time that passed while a list was open, and never below zero. Each list has the target given above, and its receipt earns or loses what its points and star are worth, or nothing if the clock ran out. The run ends just when the clock is empty. Whether a basket beat the change is only tested.
- **Quitting.** Outside a pause, q asks on any receipt that leaves time on the clock, and doesn't quit there. Showing the question, and what the next key does, are only tested.
- **The table** is in order, and has five runs at most. A new run goes below all that it doesn't outrank, and a run leaves only when five others rank above it. The other paces' tables stay as they were. Reading and writing their file is only tested.
- **Saving.** Only a run that has ended is saved, at most once, with its own points, shop and pace. Nothing else changes a file. Counting its baskets and stars is only tested, and so is that every run that scored does get saved.

## Where the proofs stop
They cover what the game does once it's told of a key or of time passing. They don't cover the keyboard, the real clock or the screen. So it's only tested that each key does the right thing, that a second counts as a second, on the clock or in a pause, with or without the rules screen, and that the labels that the game takes as shown are the ones that you saw. They don't rule out a panic. That the shop can fill the list is checked at run time, whenever the cheapest basket is worked out.

## What's only tested
- **All that's drawn.** Tests read each label's letter, size, price, badge and note, and the coupon, back from the screen after every change, with and without holds. They play whole games, and check each receipt row, score and cell of the results against the labels that were on the screen at the first character. The longest receipts are tried in the smallest window.
- That ? never gets into a basket, which mistake is named and when, and that the cheapest basket's printed shorthand reads back as that basket.
- **The scores file.** Tests run several games on one file at once, cut the power at each step of a save, fill the disk, and give it files that hold something else. For a dozen kinds of file, they check the opening rules' warning and the last receipt against what reaches the disk.
- That rush hour's first five lists and their labels are the ordinary ones, and that a seed gives the same later ones however they're played.
- Making up and changing the prices, how time is measured and when that stops, the stars, the ranks and the options.

The register, the cheapest basket and the points are also compared with a slow, plain model of the rules.
