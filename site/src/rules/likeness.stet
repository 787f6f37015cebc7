// Measures how alike two names or two messages are, by the words that they share.

const filler: List<Text> = ["a", "an", "the", "is", "it", "should", "test", "tests"]

// Splits at punctuation and at camelCase, so that `addsItems` and `test_add_item` are the same.
pub fn words_of(text: Str) -> Set<Text> {
  var spaced = "", previous: Char = ' '
  for char in text.chars {
    if char is 'A'..='Z' and previous is 'a'..='z' { spaced.push(' ') }
    is_punctuation = char is ' '..='/' | ':'..='@' | '['..='`' | '{'..='~' | '‹' | '›'
    spaced.push_char(if is_punctuation { ' ' } else { char })
    previous = char
  }

  Set.of(spaced.lower_ascii().words().list().filter(word => not filler.has(word)).map(singular))
}

fn singular(word: Str) -> Text {
  if word.size > 3 { word.trim_suffix("s") } else { word }
}

// From 0, if they share no word, to 100, if they share them all.
pub fn percent(a: Set<Text>, b: Set<Text>) -> Int {
  if a.is_empty() and b.is_empty() { return 100 }
  200 * a.count(word => b.has(word)) / (a.size + b.size)
}

expect words_of("testAddsItems[2]").keys() == ["add", "item", "2"]
expect percent(words_of("addsItems"), words_of("test_add_item")) == 100
expect percent(words_of("red apple pie"), words_of("green apple")) == 40
