# Beat the Price Changes

A shopping arithmetic race for the terminal. Type the cheapest basket that fills a list, while pack sizes, prices and special offers change every eight seconds. The register then explains your total, beside the cheapest one.

    stet build
    tmp/main                  # needs a window of 80 by 22 or more
    tmp/main --seconds 20     # a gentler pace
    tmp/main --seed 42        # the same shop every time, to race a friend

## How to play
- Each label has a letter. `3a d` is three of pack a and one of d, and so are `3ad` and `aaad`. Enter rings it up, Backspace deletes, Esc starts over and Ctrl-C quits.
- Your first character holds the prices on the screen, and those are what you pay.
- **3 for 2:** of three identical packs, one is free.
- **The coupon** needs a minimum spend, and packs in a 3 for 2 don't count toward it. The register divides your packs between the offers in the way that costs you least. Extra packs, or mints, can make a basket cheaper.
- There are five lists, and each lasts for six sets of labels. The cheapest basket scores 100, and each 1% over it costs 2 points. Ring up 80 points or more before the labels change again for a ★.

## What's proved
For any shelves, list and basket:
- The register charges for each pack of a basket once, either in a 3 for 2 or toward the coupon, and no other division of them costs less. A total is never negative.
- The cheapest basket fills the list, and no basket that fills it rings up for a cent less.
- The prices held at a basket's first character stay the same until it's emptied. The basket is charged at them, and compared with the cheapest basket at them.
- The register accepts a basket just when its shorthand has no mistake and it fills the list. Any other scores 0 when time runs out.
- A basket gets 100 points just when it costs the same as the cheapest, and paying more never scores more.

## What's only tested
Reading the shorthand, making up and changing the prices, the clock, the stars, the game's total score, the keys and all that's drawn, including that a printed receipt adds up. The register and the cheapest basket are also compared with a slow, plain model of the rules. That the shop can fill the list is checked each time that it's priced.
