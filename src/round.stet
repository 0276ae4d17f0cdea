// One shopping list, from its first labels to the register. There are no ports here, so the caller
// says how much time has passed.
import random { Rng }
import ./basket { Item, fills, is_from }
import ./cheapest { cheapest_basket }
import ./dealer
import ./register { Line, Receipt, accounts_for, amount_due, packs_in, ring_up }
import ./score { Points }
import ./shop { Need, Prices, is_lettered }
import ./shorthand { Mistake, ParsedBasket, asks_for, is_basket, is_basket_so_far }

// One set of labels. `before` is the set that it replaces on the screen, however many passed
// unseen, so that the changes can be pointed out.
pub data Board { number: Size, prices: Prices, before: Prices }

// A basket that's being typed, and the board that was shown at its first character.
pub data Draft { text: Text, board: Board }

pub type Round {
  pub readonly list: List<Need>,
  pub readonly change_interval: Duration,
  pub readonly time_limit: Duration,
  pub readonly elapsed: Duration = 0s,
  pub readonly live: Board,
  pub readonly draft: Draft? = none,
  // While the rules cover the shelves, this is the board that was on the screen before them.
  pub readonly covered: Board? = none,
  rng: Rng,
}
  // From a basket's first character until it's emptied, nothing changes the board that was shown.
  claim every method {
    if @draft is some(draft) { draft.board == (old self).shown() }
  }

  // Nobody holds prices that they haven't seen.
  claim every method {
    if @draft is some(draft) { draft.board == (old self).seen() }
  }

  // The board that's shown either stays as it is, or is compared with the last one that was seen.
  claim every method {
    if @shown().number == (old self).shown().number {
      @shown() == (old self).shown()
    } else {
      @shown().before == (old self).seen().prices
    }
  }

  // While the shelves stay covered, nothing changes which board was seen last.
  claim every method {
    if @covered is some(board) { board == (old self).seen() }
  }

  // That board is either still on the shelves, or the one that the live one is compared with.
  claim if @covered is some(board) {
    board == @shown()
      or (@draft is none and board.number < @live.number and @live.before == board.prices)
  }

  // A board that's held is either the live one, or the one that the live one is compared with.
  claim if @draft is some(draft) {
    draft.board == @live
      or (draft.board.number < @live.number and @live.before == draft.board.prices)
  }

  // Every label that's shown has its own letter.
  claim is_lettered(@live.prices.labels)
  claim if @draft is some(draft) { is_lettered(draft.board.prices.labels) }

  // Prices are held just while something is typed.
  claim if @draft is some(draft) { not draft.text.is_empty() }

// `paid` is none if time ran out with no basket that the register would take. If that's because it
// was mistyped, `mistake` says how. `left_out_number` is for a basket that was rung up without the
// number at its end.
pub data Outcome {
  list: List<Need>,
  paid: Receipt?,
  mistake: Mistake? = none,
  left_out_number: Bool = false,
  cheapest: Receipt,
  points: Points,
  beat_the_change: Bool,
}

pub fn Outcome.has_star(self) -> Bool { @beat_the_change and @points >= score.star_points }

// Why the register won't take a basket.
pub type Refusal = mistyped(Mistake) | still_needs(List<Need>)

pub fn Round.new(
  take list: List<Need>,
  change_interval: Duration,
  time_limit: Duration,
  take rng: Rng,
) -> Round {
  proved require list.size <= dealer.max_products
  claim result.list == old list and result.draft is none and result.covered is none
  claim result.live.before == result.live.prices

  prices = dealer.new_prices(edit rng, list)
  live = Board { number: 0, prices, before: prices }
  Round { list, change_interval, time_limit, live, rng }
}

// The board on the shelves, which stays as it is while a basket is being typed.
pub fn Round.shown(self) -> Board {
  claim result == if @draft is some(draft) { draft.board } else { @live }

  @draft?.board else @live
}

// The board that the player saw last.
pub fn Round.seen(self) -> Board {
  claim result == if @covered is some(board) { board } else { @shown() }

  @covered else @shown()
}

// Whether the labels on the shelves have changed behind the rules.
pub fn Round.has_unseen_labels(self) -> Bool { @seen().number != @shown().number }

pub fn Round.cover(edit self) { @covered = @seen() }

pub fn Round.uncover(edit self) { @covered = none }

pub spec fn is_same_but_for_cover(round: Round, earlier: Round) -> Bool {
  identical(round, Round { ..earlier, covered: round.covered })
}

// Whether the labels have changed since the basket's first character.
pub fn Round.is_late(self) -> Bool { @shown().number != @live.number }

pub fn Round.time_left(self) -> Duration { @time_limit - @elapsed }

pub fn Round.time_to_change(self) -> Duration { @change_interval * (@live.number + 1) - @elapsed }

// Whether time runs out before the labels can change again.
pub fn Round.is_last_board(self) -> Bool { @change_interval * (@live.number + 1) >= @time_limit }

pub fn Round.pass_time(edit self, time: Duration) {
  claim @draft == old @draft and @list == old @list
  claim @elapsed == old @elapsed + time and @change_interval == old @change_interval
  claim @time_limit == old @time_limit and @covered == old @covered
  claim if (old self).is_last_board() { @live == old @live }

  seen = @seen().prices
  @elapsed += time
  while @time_to_change() <= 0s and not @is_last_board() {
    @live.before = seen
    dealer.change_prices(edit @rng, @list, edit @live.prices)
    @live.number += 1
  }
}

pub fn Round.typed(self) -> Text { @draft?.text else "" }

// The characters of the basket, for claims.
pub spec fn Round.keys(self) -> [Char] {
  if @draft is some(draft) { draft.text.char_list() } else { [] }
}

pub fn Round.type_char(edit self, char: Char) {
  proved require @covered is none
  claim @draft is not none
  claim @keys() == (old self).keys() + [char]
  claim identical(self, Round { ..old self, draft: @draft })

  @draft = Draft { text: "{@typed()}{char}", board: @shown() }
}

pub fn Round.delete_char(edit self) {
  claim @keys() == (old self).keys()[..max((old self).keys().size - 1, 0)]
  claim identical(self, Round { ..old self, draft: @draft })

  edit draft = @draft else return
  _ = draft.text.pop()
  if draft.text.is_empty() { @draft = none }
}

pub fn Round.start_over(edit self) {
  claim identical(self, Round { ..old self, draft: none })

  @draft = none
}

pub fn Round.parsed_basket(self) -> ParsedBasket {
  claim is_from(result.items, @shown().prices.labels)
  claim (result.mistake is none) == is_basket(@keys(), @shown().prices.labels)
  claim (result.mistake is none | some(:unfinished))
    == is_basket_so_far(@keys(), @shown().prices.labels)
  claim if is_basket_so_far(@keys(), @shown().prices.labels) {
    asks_for(@keys(), @shown().prices.labels, result.items)
  }

  shorthand.parse(@typed(), @shown().prices.labels)
}

// Charges for the typed basket and scores it, or fails with a Refusal.
pub fn Round.check_out(self) -> Outcome {
  claim succeeds == (@parsed_basket().mistake is none and fills(@list, @parsed_basket().items))
  claim if succeeds {
    is_fair(result, @list, @parsed_basket().items, @shown().prices)
  }

  claim if succeeds { result.mistake is none and not result.left_out_number }
  claim succeeds == can_buy(@list, @keys(), @shown().prices)
  claim if succeeds { settles(result, @list, @keys(), @shown().prices) }
  claim if succeeds { charges_only_typed(result, @keys()) }

  parsed = @parsed_basket()
  if parsed.mistake is some(mistake) { fail Refusal.mistyped(mistake) }
  missing = basket.missing(@list, parsed.items)
  if not missing.is_empty() { fail Refusal.still_needs(missing) }
  @sale(parsed.items)
}

// When time runs out, a basket that only lacks its Enter still counts. A number at its end that's
// still waiting for its letter is left out.
pub fn Round.time_out(self) -> Outcome {
  claim if is_basket_so_far(@keys(), @shown().prices.labels)
      and fills(@list, @parsed_basket().items) {
    is_fair(result, @list, @parsed_basket().items, @shown().prices)
  } else {
    result.paid is none and result.points == 0
  }

  claim if is_basket_so_far(@keys(), @shown().prices.labels) {
    result.mistake is none
  } else {
    result.mistake is not none and result.mistake == @parsed_basket().mistake
  }

  claim result.left_out_number
    == (result.paid is not none and not is_basket(@keys(), @shown().prices.labels))
  claim is_cheapest(result.cheapest, @list, @shown().prices)
  claim settles(result, @list, @keys(), @shown().prices)
  claim charges_only_typed(result, @keys())

  parsed = @parsed_basket()
  ends_in_number = parsed.mistake is some(:unfinished)
  mistake = if ends_in_number { none } else { parsed.mistake }
  if mistake is none and basket.missing(@list, parsed.items).is_empty() {
    return Outcome { ..@sale(parsed.items), left_out_number: ends_in_number }
  }

  Outcome {
    list: @list,
    paid: none,
    mistake,
    cheapest: @cheapest_receipt(),
    points: 0,
    beat_the_change: false,
  }
}

fn Round.sale(self, items: [Item]) -> Outcome {
  proved require is_from(items, @shown().prices.labels) and fills(@list, items)
  claim is_fair(result, @list, items, @shown().prices)

  paid = ring_up(items, @shown().prices.coupon)
  best = @cheapest_receipt()
  Outcome {
    list: @list,
    paid,
    cheapest: best,
    points: score.points(paid.total(), best.total()),
    beat_the_change: not @is_late() and @time_left() > 0s,
  }
}

fn Round.cheapest_receipt(self) -> Receipt {
  claim is_cheapest(result, @list, @shown().prices)

  prices = @shown().prices
  items = cheapest_basket(@list, prices) else panic("the shop stocks everything on the list")
  ring_up(items, prices.coupon)
}

// Whether these characters are a basket that fills the list.
pub spec fn can_buy(list: [Need], keys: [Char], prices: Prices) -> Bool {
  is_basket(keys, prices.labels) and is_enough(list, keys, prices)
}

// Whether they fill the list with no mistake, once any number at the end is left out.
spec fn is_enough(list: [Need], keys: [Char], prices: Prices) -> Bool {
  is_basket_so_far(keys, prices.labels)
    and any items: List<Item> { asks_for(keys, prices.labels, items) and fills(list, items) }
}

// Whether this is the right outcome for a player who typed these characters at these prices.
pub spec fn settles(outcome: Outcome, list: [Need], keys: [Char], prices: Prices) -> Bool {
  outcome.list == list
    and if is_enough(list, keys, prices) {
      any items: List<Item> {
        asks_for(keys, prices.labels, items) and is_fair(outcome, list, items, prices)
      }
    } else {
      outcome.paid is none and outcome.points == 0 and is_cheapest(outcome.cheapest, list, prices)
    }
}

// The items are charged at these prices, and scored against the cheapest basket at the same ones.
spec fn is_fair(outcome: Outcome, list: [Need], items: [Item], prices: Prices) -> Bool {
  outcome.paid is some(paid)
    and is_from(items, prices.labels)
    and paid.coupon == prices.coupon
    and accounts_for(paid.lines, items)
    and (every other: List<Line> {
      if accounts_for(other, items) {
        amount_due(paid.lines, prices.coupon) <= amount_due(other, prices.coupon)
      }
    })
    and is_cheapest(outcome.cheapest, list, prices)
    and score.earns(outcome.points, due(paid), due(outcome.cheapest))
    and (outcome.points == score.full_marks) == (due(paid) == due(outcome.cheapest))
}

// Nobody is charged for a pack whose letter they didn't type.
spec fn charges_only_typed(outcome: Outcome, keys: [Char]) -> Bool {
  paid = outcome.paid else return true
  every line in paid.lines {
    packs_in(line) == 0 or any key in keys { key.lower_ascii() == line.label.letter }
  }
}

spec fn due(receipt: Receipt) -> Int { amount_due(receipt.lines, receipt.coupon) }

// The receipt is for a basket that fills the list, and no such basket can be rung up for less.
spec fn is_cheapest(receipt: Receipt, list: [Need], prices: Prices) -> Bool {
  receipt.coupon == prices.coupon
    and (any items: List<Item> {
      is_from(items, prices.labels) and fills(list, items) and accounts_for(receipt.lines, items)
    })
    and every other: List<Item> {
      every lines: List<Line> {
        if is_from(other, prices.labels) and fills(list, other) and accounts_for(lines, other) {
          amount_due(receipt.lines, prices.coupon) <= amount_due(lines, prices.coupon)
        }
      }
    }
}

// Of two players who shop for one list at the same prices, the one who pays more never scores more.
pub proof fn paying_more_never_scores_more(thrifty: Round, lavish: Round) {
  require thrifty.list == lavish.list and thrifty.shown().prices == lavish.shown().prices

  claim if thrifty.check_out() returns first and lavish.check_out() returns second {
    if first.paid is some(less) and second.paid is some(more) and due(less) <= due(more) {
      second.points <= first.points
    }
  }

  // Both are measured against the same total, even if their cheapest baskets differ.
  prove if thrifty.check_out() returns first and lavish.check_out() returns second {
    due(first.cheapest) == due(second.cheapest) and due(first.cheapest) >= 0
  }
}

// Nobody scores for a basket that costs half as much again as one that they could have typed.
pub proof fn waste_never_scores(thrifty: Round, lavish: Round) {
  require thrifty.list == lavish.list and thrifty.shown().prices == lavish.shown().prices

  claim if thrifty.check_out() returns first and lavish.check_out() returns second {
    if first.paid is some(less) and second.paid is some(more) and 2 * due(more) > 3 * due(less) {
      second.points == 0
    }
  }
}

// Whoever types the cheapest basket is charged what the game said that it costs.
pub proof fn the_cheapest_basket_costs_what_it_says(round: Round) {
  claim if round.check_out() returns outcome
      and accounts_for(outcome.cheapest.lines, round.parsed_basket().items) {
    outcome.paid is some(paid) and due(paid) == due(outcome.cheapest) and outcome.points == 100
  }
}
