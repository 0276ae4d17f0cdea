# Notes

## Open questions about the spec
- **What if the labels change while a basket is being typed?** The spec says to type it "before the next change", and also that it's charged at the prices shown at its first character. Here a late basket is still accepted at those prices, and only misses the star for beating the change. So that nobody can hold prices for ever, each list has a deadline.
- **Is the coupon an offer?** Here it is. So the three packs in a three-for-two don't count toward the coupon's minimum spend, and the register skips a three-for-two when reaching the coupon saves more.

## Rules that must always hold
1. I'm charged the prices, pack sizes and offers that were on the screen when I typed my basket's first character.
2. No item counts toward two offers.
3. The register charges for exactly what I typed, at the lowest total that the offers allow, and its receipt adds up.
4. The "cheapest basket" fills the list, and nothing that I could type fills it for a cent less.
5. If I type the cheapest basket, I'm charged just what the game said it costs.
6. Only a basket that fills the list scores. Only a cheapest one gets full marks, and paying more never scores more.
