// The verdict in full, as plain text for a ticket or a message.
import ./desk
import ./formats/reading { Unread }
import ./rules/evidence
import ./rules/rows { Category, Row }
import ./rules/verdict { Reason }
import ./runs { Side }
import ./saved
import ./wording

const most_unread_listed = 20

pub fn text() -> Text {
  paragraphs = [opening()] + desk.judgement.reasons.map(paragraph_on) + [method()]
  paragraphs.map(lines => lines.join("\n")).join("\n\n") + "\n"
}

fn opening() -> List<Text> {
  counts = Category.all.map(category => "{category.label} {desk.count_of(category)}")
  [
    "Verdict on {saved.pasted.name_of(:candidate)}: {desk.judgement.outcome.label}",
    "",
    "{saved.pasted.name_of(:release)} has {wording.totals(desk.release)}",
    "{saved.pasted.name_of(:candidate)} has {wording.totals(desk.candidate)}",
    counts.join(", "),
  ]
}

fn paragraph_on(reason: Reason) -> List<Text> {
  var lines: List<Text> = [wording.reason(reason)]
  if reason.ground == :unread_lines {
    return lines + unread_list(desk.release_unread, desk.candidate_unread)
  }

  if reason.ground is :fixed | :unconfirmed_rename | :unconfirmed_move {
    // Tests that pass are in no group.
    for row in desk.all_rows {
      if reason.ground.applies_to(row, desk.decided) { lines.push("- {name_of(row)}") }
    }

    return lines
  }

  for citation in evidence.citations(reason.ground, desk.all_groups, desk.decided) {
    lines.push("- {wording.title(citation.part)}")
    if not citation.note.is_empty() { lines.push("  Why: {citation.note}") }
    for row in citation.part.rows {
      lines.push("  - {name_of(row)}")
      for other in row.other_kinds() {
        lines.push(
          "    Also: {wording.whole_cause(:error(other.kind), other.headline(desk.enabled_masks))}"
        )
      }
    }
  }

  if reason.ground == :blocking {
    for blocked in desk.judgement.still_blocking {
      lines.push("- {wording.blocked_test(blocked)}")
      if not blocked.note().is_empty() { lines.push("  Why: {blocked.note()}") }
    }
  }

  lines
}

fn name_of(row: Row) -> Text {
  facts = [some(row.category.label.lower_ascii()), wording.attempts(row), wording.history(row)]
  "{row.pair.id().label()} ({facts.filter_map(fact => fact).join(", ")})"
}

// A reader should know what was overlooked on the way to the verdict.
fn method() -> List<Text> {
  masked = desk.enabled_masks.map(mask => mask.label).join("; ")
  var lines: List<Text> = ["Masked: {if masked.is_empty() { "nothing" } else { masked }}"]
  in_release = desk.release.unread.filter(line => desk.is_dismissed(line))
  in_candidate = desk.candidate.unread.filter(line => desk.is_dismissed(line))
  dismissed = in_release.size + in_candidate.size
  if dismissed > 0 {
    count = dismissed.with_noun("line or file", "lines or files")
    lines.push("Set aside as not being results: {count}")
    lines.extend(unread_list(in_release, in_candidate))
  }

  lines
}

// A whole file that's missing matters more than a line, so those come first.
fn unread_list(in_release: [Unread], in_candidate: [Unread]) -> List<Text> {
  var all = in_release.map(one => (Side.release, one))
  all.extend(in_candidate.map(one => (Side.candidate, one)))
  all.sort_by(((_, one)) => not one.file_gave_no_result)
  var lines = all.first_items(most_unread_listed).map(((side, one)) => {
    "- {wording.whereabouts(side, one)}: {wording.shortened(one.text).replace("\n", " ")}"
  })

  if all.size > lines.size {
    lines.push("and {(all.size - lines.size).with_commas()} more")
  }

  lines
}
