// Small pieces of English.

const small_numbers: List<Text> = [
  "zero", "one", "two", "three", "four", "five", "six", "seven", "eight", "nine", "ten",
]

pub fn in_words(number: Int) -> Text { small_numbers.get(number) else "{number}" }

pub fn capitalized(text: Str) -> Text {
  first = text.first_chars(1)
  "{first.upper_ascii()}{text[first.size..]}"
}

pub fn joined_by_and(items: [Text]) -> Text {
  if items.size < 2 { return items.join("") }
  "{items[..items.size - 1].join(", ")} and {items[items.size - 1]}"
}

expect joined_by_and(["red"]) == "red"
  and joined_by_and(["white", "red", "green"]) == "white, red and green"

// Gives "sector 3 is" or "sectors 3 and 4 are". The verb is `one` for one number, and else
// `several`.
pub fn numbered_with_verb(noun: Str, numbers: [Int], one: Str, several: Str) -> Text {
  which = joined_by_and(numbers.map(number => "{number}"))
  if numbers.size == 1 { "{noun} {which} {one}" } else { "{noun}s {which} {several}" }
}

expect numbered_with_verb("light", [2], "shows", "show") == "light 2 shows"
expect numbered_with_verb("sector", [3, 4], "is", "are") == "sectors 3 and 4 are"
