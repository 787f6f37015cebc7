// Which details are masked, and what each mask finds in these runs.
import ../desk
import ../rules/masks { Mask }
import ../rules/results { Result }

const most_shown = 4

live hidden = hidden_in(desk.candidate.results + desk.release.results, desk.enabled_masks)

fn hidden_in(all: [Result], enabled: [Mask]) -> Map<Mask, Set<Text>> {
  var found = Map<Mask, Set<Text>>()
  for failed in all.flat_map(one => one.attempts.filter(attempt => attempt.has_failed)) {
    for piece in masks.pieces_of(failed.message.gist(), enabled) {
      if piece.mask is some(mask) { found.get_or_insert(mask, Set()).add(piece.text) }
    }
  }

  found
}

pub view MaskSettings() {
  <section class="sheet masks">
    <hgroup>
      <h2>"What doesn't count as a difference"</h2>
      <p>
        "Two errors are of one kind if they read the same without their stack traces, and with these "
        "details masked. No mask makes a TypeError the same as a TimeoutError."
      </p>
    </hgroup>
    <ul>
      for mask in Mask.all {
        <li class="mask-{mask.name}">
          <label>
            <input
              type="checkbox"
              role="switch"
              checked={desk.enabled_masks.has(mask)}
              on.change={desk.set_mask(mask, checked)}
            />
            {mask.label}
          </label>
          <Catch mask={mask}/>
        </li>
      }
    </ul>
  </section>
}

view Catch(mask: Mask) {
  <div class="catch">
    if @hidden.get(mask) is some(texts) {
      for text in texts.keys().first_items(most_shown) { <mark>{text}</mark> }
      if texts.size > most_shown {
        <small>"and {(texts.size - most_shown).with_commas()} more"</small>
      }
    } else {
      <small>"For details such as {mask.sample}"</small>
    }
  </div>
}
