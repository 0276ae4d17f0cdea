# Beat the Price Changes

A shopping arithmetic race for the terminal. Type the cheapest basket that fills a list, while pack sizes, prices and special offers change every eight seconds. The register then explains your total, beside the cheapest one.

    stet build
    tmp/main                  # needs a window of 80 by 22 or more
    tmp/main --seconds 20     # a gentler pace
    tmp/main --seed 42        # the same shop every time, to race a friend

## How to play
- Each label has a letter. `3a d` is three of pack a and one of d, and so are `3ad` and `aaad`. Enter rings it up, Backspace deletes, Esc starts over and Ctrl-C quits.
- Your first character holds the prices on the screen, and those are what you pay.
- **3 for 2:** of three identical packs, one is free.
- **The coupon** needs a minimum spend, and packs in a 3 for 2 don't count toward it. The register divides your packs between the offers in the way that costs you least. Extra packs, or mints, can make a basket cheaper.
- There are five lists, and each lasts for six sets of labels. The cheapest basket scores 100, and each 1% over it costs 2 points. Ring up 80 points or more before the labels change again for a ★.
- If time runs out, what you've typed is rung up if it fills the list, without any number at the end that has no letter yet.
- Enter and q do nothing for half a second after a receipt or the results appear, or for a second and a half if time ran out.

## On a slow terminal
There's no grace period after a change: your first character holds the labels that the game drew last. They can differ from the ones that you saw if the key comes within about 0.15 s of a change, if your connection is slow, or if your terminal takes no output for over half a second. The screen then shows the prices that were held, and Esc lets them go.

## What's proved
For any shelves, list and basket:
- **Typing.** A character goes on the end of the basket, deleting takes off just the last one, and starting over empties it.
- **The shorthand.** Each letter takes the number just before it, or else one, of its own label's pack, and no two labels share a letter. A text is mistyped just when it has a character that's no letter on the shelves, digit, space, comma or plus, a number without its letter, or over 99 of a pack.
- **Held prices.** The prices held at a basket's first character stay the same until it's emptied. The basket is charged at them, and compared with the cheapest basket at them. If the last labels run out with nothing typed, the cheapest basket is worked out at those.
- **What the notes compare with.** When one set of labels replaces another, it's compared with the set that was shown until then, however many passed during a hold. Nothing else changes what it's compared with. Choosing a note's words is only tested.
- **The register** accepts a basket just when it isn't mistyped and it fills the list. When time runs out, it also accepts one whose only fault is a number at the end that's waiting for its letter, and leaves that number out. Any other scores 0. It charges for each typed pack once, either in a 3 for 2 or toward the coupon, and no other division of them costs less. It never charges for a pack whose letter wasn't typed, and a total is never negative.
- **The cheapest basket** fills the list, and no basket that fills it rings up for a cent less. A basket with the same packs is charged the same total.
- **Points.** A basket loses a point for each half a percent, or part of one, that it costs over the cheapest, down to 0. So it gets 100 just when it costs the same as the cheapest. For one list at the same prices, paying more never scores more.
- **The pause.** A receipt or the results start with a pause of half a second, or a second and a half after a time-out. Only passing time uses it up, and an Enter during it changes nothing. That q does nothing then is only tested.
- **The game's score** is the sum of its lists' points. A list's outcome is added once, when its basket is rung up or its time runs out, and stays until the next game.

## Where the proofs stop
They start from an edit, an Enter or an amount of time that's given to the game, and end at the receipts and points that it holds. They cover neither the keyboard nor what's drawn, so it's only tested that the held prices, and those that the notes compare with, are the ones that were on the screen. They don't rule out a panic. That the shop can fill the list is checked at run time, whenever the cheapest basket is worked out.

## What's only tested
- **All that's drawn.** Tests read each label's letter, size, price, badge and note, and the coupon, back from the screen after every change, with and without holds. They play whole games, and check each receipt row, score and cell of the results against the labels that were on the screen at the first character. The longest receipts are tried in the smallest window.
- Which key makes which edit, which mistake is named and when, and that the cheapest basket's printed shorthand reads back as that basket.
- Making up and changing the prices, the clock and when it stops, the stars, the ranks and the options.

The register, the cheapest basket and the points are also compared with a slow, plain model of the rules.
