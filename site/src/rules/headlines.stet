// Puts first the part of an error that says the most. None of this bears on its kind.
import ./errors
import ./masks { Mask }

// An error as it's shown. Only `lead` says how alike two errors are.
pub data Headline { lead: Text = "", rest: Text = "" }

// A block's error before it's masked. `leading_entry` still has its key and its quotes, since the
// masks go by those.
pub type Outline { leading_entry: Text, rest: Text }

// `outside` is what's written about the failure outside its blocks. Returns none unless an `error`
// or a `message` entry has some text.
pub fn outline_of(outside: Str, entries: [Text]) -> Outline? {
  var gists = entries.map(entry => errors.gist(entry))
  leading_entry = gists.remove(try (find_entry(gists, "error") else find_entry(gists, "message")))
  gists.insert(0, errors.gist(outside))
  Outline { leading_entry, rest: gists.filter(gist => not gist.is_empty()).join(" ") }
}

pub fn Outline.masked(self, enabled: [Mask]) -> Headline {
  Headline {
    lead: text_of(masks.masked(@leading_entry, enabled)),
    rest: masks.masked(@rest, enabled),
  }
}

// What the leading entry says, if nothing else is compared.
pub fn Outline.sole_text(self) -> Str? {
  if @rest.is_empty() { text_of(@leading_entry) } else { none }
}

fn find_entry(entries: [Text], name: Str) -> Int? {
  entries.find_where(entry => entry.cut(':').0.trim() == name and not text_of(entry).is_empty())
}

// What an entry says, without its key, its enclosing quotes, or a sign that its text is below.
fn text_of(entry: Str) -> Str {
  value = entry.cut(':').1?.trim() else return ""
  (first_word, more) = value.cut(' ')
  if first_word is "|" | "|-" | "|+" | ">" | ">-" | ">+" { return more else "" }
  for quote in ["'", "\"", "`"] {
    if value.strip_prefix(quote)?.strip_suffix(quote) is some(inside) { return inside.trim() }
  }

  value
}
