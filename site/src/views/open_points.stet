// Says why she can't move on to the next release.
import ../desk
import ../wording

pub view OpenPointsNotice(is_pasting: Bool) {
  <section class="sheet notice open-points" role="alert">
    <p>
      <strong>"You can't move on to the next release yet. "</strong>
      if is_pasting {
        "The desk has changed since you began. What you pasted is still here. "
        "Settle these in another tab, or press Cancel and settle them in this one:"
      } else {
        "Settle these first, so that nothing is carried over unseen:"
      }
    </p>
    <ul>
      for reason in desk.open_points { <li>{wording.reason(reason)}</li> }
    </ul>
  </section>
}
