// Reads one of a run's files, in whichever format it seems to be.
import csv
import scan
import ../rules/results
import ./choice
import ./junit
import ./plain_list
import ./reading { Reading, Unread }
import ./spreadsheet

// A damaged file gives no results at all, and says where the damage is.
pub fn read(pasted: Str) -> Reading {
  claim results.have_own_ids(result.results) and results.numbers_only_namesakes(result.results)

  text = with_newlines(without_colors(pasted.trim_prefix("\u{feff}")))
  var found = read_clean(text) catch e {
    return match e {
      csv.ParseError(problem) => damaged(problem.line, "{problem.kind.message()}")
      scan.ParseError(problem) => damaged(problem.line, problem.message)
    }
  }

  results.number_repeats(edit found.results)
  found
}

fn read_clean(text: Str) -> Reading {
  match choice.format_of(text) {
    :xml => junit.read(text)
    :table(layout, doubtful_line) => spreadsheet.read(text, layout, doubtful_line)
    :list => plain_list.read(text)
  }
}

fn damaged(line: Int, why: Str) -> Reading { Reading { unread: [Unread { line, text: why }] } }

// A field does this to what's pasted, but a dropped file may still end its lines with returns.
fn with_newlines(take text: Text) -> Text {
  if text.has('\r') { text.replace("\r\n", "\n").replace("\r", "\n") } else { text }
}

const color_numbers = ascii_set("0123456789;")

// Drops the codes that color a terminal's text, which a saved log often still has.
fn without_colors(text: Str) -> Text {
  parts = text.split_text("\u{1b}[")
  var plain = Text(parts[0])
  for part in parts[1..] {
    plain.add(part.trim_start_chars(color_numbers).trim_prefix("m"))
  }

  plain
}

test "each format is recognized" {
  text = each(
    "\u{1b}[1;31mFAIL\u{1b}[0m a\r\n  boom\r\n",
    "\u{feff}name,status,message\r\na,fail,boom\r\n",
    `<testcase name="a"><failure>boom</failure></testcase>`,
  )
  expect read(text) == Reading { results: [results.Result("a", :failed, "boom")] }
}

expect read("<testsuite>\n<testcase/>") == damaged(2, "the report ends before </testsuite>")

test "any text can be read, and no two of its results have one id" (parts: List<Text>) {
  found = read(parts.join(each("\nFAIL ", ",pass\n", "<testcase name=''/>", "\n  ")))
  expect Set.of(found.results.map(one => one.id)).size == found.results.size
}
