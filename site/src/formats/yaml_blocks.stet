// Reads the indented block of YAML, from `---` to `...`, that a list may have under a result.
import ../rules/errors { indent_of }

// These differ from run to run and from test to test, whatever the error is.
const incidental_keys: List<Text> = ["duration_ms", "location", "stack"]

// How many lines are in the block that these start with. One that's never closed isn't a block, so
// it can't swallow the tests after it.
pub fn size_at(lines: [Str]) -> Int? {
  claim if result is some(size) {
    2 <= size <= lines.size and lines[0].trim() == "---" and lines[size - 1].trim() == "..."
  }

  opening = try lines.first()
  indent = indent_of(opening)
  if indent == 0 or opening.trim() != "---" { return none }
  for at, line in lines[1..] {
    if line.is_blank() or indent_of(line) > indent { continue }
    if indent_of(line) < indent or line.trim() == "---" { return none }
    if line.trim() == "..." { return at + 2 }
  }

  none
}

// The entries of a whole block that say what kind of error it is.
pub fn compared_entries(block: [Str]) -> List<Text> {
  inside = block[1..block.size - 1].filter(line => not line.is_blank())
  margin = inside.map(indent_of).min() else return []
  var kept = List<Text>(), is_incidental = false
  for line in inside {
    starts_entry = indent_of(line) == margin and not line.trim().starts_with("- ")
    if starts_entry { is_incidental = incidental_keys.has(line.cut(':').0.trim()) }
    if is_incidental { continue }
    if starts_entry or kept.is_empty() {
      kept.push(line)
    } else {
      kept[kept.size - 1].add("\n{line}")
    }
  }

  kept
}
