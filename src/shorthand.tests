const three_labels: List<Label> = [
  Label { letter: 'a', product: :eggs, size: 6, price: 200 },
  Label { letter: 'b', product: :eggs, size: 10, price: 310 },
  Label { letter: 'c', product: :rice, size: 500, price: 150 },
]

fn counts(text: Str) -> List<Count> { parse(text, three_labels).items.map(item => item.count) }

fn mistake_in(text: Str) -> Mistake? { parse(text, three_labels).mistake }

test "a basket can be written in several ways" {
  text = each("2a c", "2ac", "aac", "c2a", "A, a + C", " a 0b 01c a ")
  expect counts(text) == [2, 0, 1] and mistake_in(text) is none
}

test "a number needs its letter straight after it" {
  expect mistake_in(each("2", "a2")) == :unfinished
  expect mistake_in(each("2 a", "a2 b", "2,", "2 a 3")) == :count_without_letter
}

test "anything else that isn't a label is named" {
  expect mistake_in("a d") == :no_such_label('d')
  expect mistake_in("-1a") == :no_such_label('-')
  expect mistake_in("é") == :no_such_label('é')
}

test "99 of a pack is the most, however it's written" {
  expect counts("98a a 99b") == [99, 99, 0]
  expect mistake_in(each("100a", "99a a", "99999999999999999999999a")) == :too_many
}

test "each mistake has its own message" {
  expect Mistake.too_many.message() == "A basket holds at most 99 of a pack."
  expect Mistake.no_such_label('z').message() == "There's no label \"z\"."
  expect Mistake.count_without_letter.message().contains("right after the number")
}

test "what comes before a mistake is still counted" { expect counts("2a b 3") == [2, 1, 0] }

test "every basket reads back from its shorthand" (amounts: [Count; 3]) {
  items = List.filled_by(3, at => Item { label: three_labels[at], count: amounts[at] })
  expect parse(format(items), three_labels) == ParsedBasket { items, mistake: none }
}

test "any text gives an item for each label" (text: Text) {
  expect parse(text, three_labels).items.map(item => item.label) == three_labels
}
