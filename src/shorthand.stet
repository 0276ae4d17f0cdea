// The shorthand for a basket. A label's letter takes one of its pack, and a number just before the
// letter takes that many. So "2a d", "2ad" and "a, a, D" are all the same basket.
import ./basket { Count, Item, is_from, max_count }
import ./shop { Label, is_lettered }

// `unfinished` is a number at the very end, which the next letter would mend.
pub type Mistake = no_such_label(Char) | count_without_letter | unfinished | too_many

pub fn Mistake.message(self) -> Text {
  match self {
    :no_such_label(char) => "There's no label \"{char}\"."
    :count_without_letter | :unfinished => "Put a label's letter right after the number, as in 2a."
    :too_many => "A basket holds at most {max_count} of a pack."
  }
}

// `items` has an item for each label. If there's a mistake, they count what came before it, so that
// a basket can be shown while it's half typed.
pub data ParsedBasket { items: List<Item>, mistake: Mistake? }

// The rules of the shorthand, for claims.
spec fn is_digit(char: Char) -> Bool { char is '0'..='9' }

spec fn is_gap(char: Char) -> Bool { char is ' ' | ',' | '+' }

// The number that's written just before this position, if there is one.
spec fn number_before(chars: [Char], at: Int) -> Int? {
  claim if result is some(number) { number >= 0 }

  if not (0 < at <= chars.size and is_digit(chars[at - 1])) { return none }
  10 * (number_before(chars, at - 1) else 0) + Int(chars[at - 1]) - Int('0')
}

// The position of the label that a character names, in either case.
spec fn label_named(char: Char, labels: [Label]) -> Int? {
  if is_digit(char) or is_gap(char) { return none }
  labels.find_where(label => label.letter == char.lower_ascii())
}

// How many packs of the label at `place` the characters before `end` ask for.
spec fn packs_asked(chars: [Char], end: Int, labels: [Label], place: Int) -> Int {
  claim result >= 0
  claim if result > 0 {
    0 <= place < labels.size and any char in chars { char.lower_ascii() == labels[place].letter }
  }

  if not 0 < end <= chars.size { return 0 }
  is_named = label_named(chars[end - 1], labels) == place
  packs_asked(chars, end - 1, labels, place)
    + if is_named { number_before(chars, end - 1) else 1 } else { 0 }
}

spec fn is_allowed(chars: [Char], at: Int, labels: [Label]) -> Bool {
  require 0 <= at < chars.size

  if is_digit(chars[at]) { return (number_before(chars, at + 1) else 0) <= 99 }
  if is_gap(chars[at]) { return number_before(chars, at) is none }
  label_named(chars[at], labels) is some(place) and packs_asked(chars, at + 1, labels, place) <= 99
}

// Whether the characters have no mistake, though a number at the end may still lack its letter.
pub spec fn is_basket_so_far(chars: [Char], labels: [Label]) -> Bool {
  every at in 0..chars.size { is_allowed(chars, at, labels) }
}

// Whether the characters have no mistake.
pub spec fn is_basket(chars: [Char], labels: [Label]) -> Bool {
  is_basket_so_far(chars, labels) and number_before(chars, chars.size) is none
}

// Whether the items are just what the characters ask for. A number at the end asks for nothing.
pub spec fn asks_for(chars: [Char], labels: [Label], items: [Item]) -> Bool {
  is_from(items, labels) and every place in 0..labels.size {
    items[place].count == packs_asked(chars, chars.size, labels, place)
  }
}

// On the shop's shelves, a label's letter takes that label's pack and no other.
pub proof fn a_letter_names_its_label(labels: [Label], place: Int) {
  require is_lettered(labels) and 0 <= place < labels.size

  claim label_named(labels[place].letter, labels) == place
}

pub fn parse(text: Str, labels: [Label]) -> ParsedBasket {
  claim is_from(result.items, labels)
  claim (result.mistake is none) == is_basket(text.char_list(), labels)
  claim (result.mistake is none | some(:unfinished)) == is_basket_so_far(text.char_list(), labels)
  claim if is_basket_so_far(text.char_list(), labels) {
    asks_for(text.char_list(), labels, result.items)
  }

  var items = labels.map(label => Item { label, count: 0 })
  leftover = add_packs(edit items, text.char_list(), labels) catch mistake {
    return ParsedBasket { items, mistake }
  }

  ParsedBasket { items, mistake: if leftover is none { none } else { :unfinished } }
}

// Returns any number at the end, which has no letter yet.
fn add_packs(edit items: [Item], chars: [Char], labels: [Label]) -> Count? {
  proved require is_from(items, labels) and every item in items { item.count == 0 }
  claim is_from(items, labels)
  claim succeeds == is_basket_so_far(chars, labels)
  claim never fails :unfinished
  claim if succeeds {
    (result is none) == (number_before(chars, chars.size) is none)
  }

  claim if succeeds { asks_for(chars, labels, items) }

  var number: Count? = none
  for at, char in chars {
    invariant (number is none) == (number_before(chars, at) is none)
    invariant (number else 0) == (number_before(chars, at) else 0)
    invariant every before in 0..at { is_allowed(chars, before, labels) }
    invariant every place in 0..labels.size {
      items[place].count == packs_asked(chars, at, labels, place)
    }

    if char.to_digit(10) is some(digit) {
      number = Count.of(10 * (number else 0) + digit) else fail Mistake.too_many
    } else if char is ' ' | ',' | '+' {
      if number is not none { fail Mistake.count_without_letter }
    } else {
      place = labels.find_where(label => label.letter == char.lower_ascii())
        else fail Mistake.no_such_label(char)
      edit item = items[place]
      item.count = Count.of(item.count + (number.take() else 1)) else fail Mistake.too_many
    }
  }

  number
}

// Returns the shorthand for a basket.
pub fn format(items: [Item]) -> Text { items.filter(item => item.count > 0).map(term).join(" ") }

fn term(item: Item) -> Text {
  if item.count == 1 { "{item.label.letter}" } else { "{item.count}{item.label.letter}" }
}
