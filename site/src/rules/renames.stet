// Guesses which of the tests that have gone are among those that have appeared.
import ./likeness

// Two names have to be at least this alike, in percent.
const least_likeness = 60

// A word that more names have says little about any of them, and comparing them all would be slow.
const most_sharers = 40

// The tests of one file share most of their names, so the last part is weighed by itself.
pub type Name { suite: Set<Text>, title: Set<Text> }

pub fn Name.new(name: Str) -> Name {
  (suite, title) = split_name(name)
  Name { suite: likeness.words_of(suite), title: likeness.words_of(title) }
}

// Returns the suite, with its separator, and the title. Parameters, as in `[1.5]`, stay in the
// title.
pub fn split_name(name: Str) -> (Str, Str) {
  (stem, _) = name.cut('[')
  for separator in [" > ", " › ", "::"] {
    if stem.cut_last_text(separator) is (suite, some(_)) {
      return split_at(name, suite.size + separator.size)
    }
  }

  (first_word, _) = stem.cut(' ')
  split_at(name, first_word.find_last('.').map(dot => dot + 1) else 0)
}

fn split_at(name: Str, at: Int) -> (Str, Str) { (name[..at], name[at..]) }

pub fn Name.likeness_to(self, other: Name) -> Int {
  (3 * likeness.percent(@title, other.title) + likeness.percent(@suite, other.suite)) / 4
}

// What a name is looked up by: each word of its title, the whole title, and the whole name.
fn Name.clues(self) -> List<Text> {
  title = @title.keys().join(" ")
  @title.keys() + ["/{title}", "{@suite.keys().join(" ")}//{title}"]
}

// Returns positions in `gone` and in `come` whose names are alike, with the likeliest first.
pub fn guesses(gone: [Name], come: [Name]) -> List<(Int, Int)> {
  var sharers = Map<Text, List<Int>>()
  for to, name in come {
    for clue in name.clues() { sharers.get_or_insert(clue, []).push(to) }
  }

  sharers.retain((_, positions) => positions.size <= most_sharers)

  var scored = List<(Int, Int, Int)>()
  for from, name in gone {
    for to in Set.of(name.clues().flat_map(clue => sharers.get(clue) else [])) {
      score = name.likeness_to(come[to])
      if score >= least_likeness { scored.push((-score, from, to)) }
    }
  }

  scored.sorted().map(((_, from, to)) => (from, to))
}

expect split_name("a.py::Cart::test_tax[1.5::x]") == ("a.py::Cart::", "test_tax[1.5::x]")
expect split_name("com.shop.CartTest.addsItem") == ("com.shop.CartTest.", "addsItem")
expect split_name("cart > costs 1.50") == ("cart > ", "costs 1.50")
expect split_name("costs 1.50") == ("", "costs 1.50")
