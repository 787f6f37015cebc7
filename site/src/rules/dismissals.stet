// The lines that the tester has said aren't results. In other runs, the same text may be a failure.
import json { Json }

// The lines are kept too, since a later version of the page may list more for the same runs.
pub type Dismissals { by_fingerprint: Map<Text, Set<Text>> = Map() }
pub Dismissals is Json

pub fn Dismissals.new() -> Dismissals {
  claim every fingerprint: Text {
    every line: Text { not result.cover(fingerprint, line) }
  }

  Dismissals {}
}

pub fn Dismissals.cover(self, fingerprint: Str, line: Str) -> Bool {
  @by_fingerprint.get(fingerprint) is some(lines) and lines.has(line)
}

pub fn Dismissals.add(edit self, fingerprint: Str, lines: [Text]) {
  // These lines are dismissed for these runs, and nothing else changes.
  claim every runs: Text {
    every line: Text {
      @cover(runs, line)
        == ((old self).cover(runs, line) or (runs == fingerprint and lines.has(line)))
    }
  }

  @by_fingerprint.get_or_insert(fingerprint, Set()).extend(lines)
}
