// The shorthand for a basket. A label's letter takes one of its pack, and a number just before the
// letter takes that many. So "2a d", "2ad" and "a, a, D" are all the same basket.
import ./basket { Count, Item, is_from, max_count }
import ./shop { Label }

pub type Mistake = no_such_label(Char) | count_without_letter | too_many

pub fn Mistake.message(self) -> Text {
  match self {
    :no_such_label(char) => "There's no label \"{char}\"."
    :count_without_letter => "Put a label's letter right after the number, as in 2a."
    :too_many => "A basket holds at most {max_count} of a pack."
  }
}

// `items` has an item for each label. If there's a mistake, they count what came before it, so that
// a basket can be shown while it's half typed.
pub data Reading { items: List<Item>, mistake: Mistake? }

pub fn parse(text: Str, labels: [Label]) -> Reading {
  claim is_from(result.items, labels)

  var items = labels.map(label => Item { label, count: 0 })
  add_packs(edit items, text) catch mistake { return Reading { items, mistake } }
  Reading { items, mistake: none }
}

fn add_packs(edit items: [Item], text: Str) {
  var number: Count? = none
  for char in text.chars {
    if char.to_digit(10) is some(digit) {
      number = Count.of(10 * (number else 0) + digit) else fail Mistake.too_many
    } else if char is ' ' | ',' | '+' {
      if number is not none { fail Mistake.count_without_letter }
    } else {
      edit item = items.first_where(each => each.label.letter == char.lower_ascii())
        else fail Mistake.no_such_label(char)
      item.count = Count.of(item.count + (number.take() else 1)) else fail Mistake.too_many
    }
  }

  if number is not none { fail Mistake.count_without_letter }
}

// Returns the shorthand for a basket.
pub fn format(items: [Item]) -> Text { items.filter(item => item.count > 0).map(term).join(" ") }

fn term(item: Item) -> Text {
  if item.count == 1 { "{item.label.letter}" } else { "{item.count}{item.label.letter}" }
}
