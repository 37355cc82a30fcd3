// Small pieces of English.

const small_numbers: List<Text> = [
  "zero", "one", "two", "three", "four", "five", "six", "seven", "eight", "nine", "ten",
]

pub fn in_words(number: Int) -> Text { small_numbers.get(number) else "{number}" }

pub fn capitalized(text: Str) -> Text {
  first = text.first_chars(1)
  "{first.upper_ascii()}{text[first.size..]}"
}

pub fn joined_by_and(items: [Text]) -> Text {
  if items.size < 2 { return items.join("") }
  "{items[..items.size - 1].join(", ")} and {items[items.size - 1]}"
}

expect joined_by_and(["red"]) == "red"
  and joined_by_and(["white", "red", "green"]) == "white, red and green"
