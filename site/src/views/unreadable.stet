// Says that what was saved can't be read, and offers to discard it.
import widgets/dialog
import ../saved

live subject: Text = if not saved.is_review_unreadable {
  "runs"
} else if saved.are_runs_unreadable {
  "runs and review"
} else {
  "review"
}

action discard() {
  skip if running

  asked_about = @subject
  is_sure = await dialog.confirm(
    "Discard the saved {asked_about}?",
    detail: if saved.is_review_unreadable {
      "Your decisions will be gone for good, including any tests that you marked blocking."
    } else {
      "Your decisions are kept. Paste the runs again under Edit runs."
    },
    accept: "Discard",
    is_destructive: true,
  )

  // More may have become unreadable while she was being asked.
  if is_sure and @subject == asked_about { saved.discard_unreadable() }
}

pub view UnreadableNotice() {
  if not saved.has_unreadable { return }
  <section id="unreadable" tabindex="-1" class="sheet notice" role="alert">
    <p>
      <strong>"The saved {@subject} can't be read. "</strong>
      "Until that changes, nothing can be decided, no release is approved and you can't move on. "
      "What's saved is left as it is, in case a reload or a newer version of this page can read it."
    </p>
    <button on.click={discard()}>"Discard the saved {@subject}"</button>
  </section>
}
