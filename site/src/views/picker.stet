// A dialog for choosing one thing from a list that may be long.
import widgets/combobox { Combobox }
import widgets/dialog { Dialog }

const most_shown = 50

// `position` is the thing's place in the caller's own list, which is what `on.pick` is given.
pub data Choice { position: Int, label: Text, detail: Text }

pub view Picker(title: Str, subject: Str, choices: [Choice], on.pick: Int, on.close) {
  var search = ""

  live wanted = @search.trim().lower_ascii()
  live matches =
    choices.filter(choice => "{choice.label} {choice.detail}".lower_ascii().contains(@wanted))

  <Dialog class="picker" aria-label={title} on.close={on.close()}>
    <div class="stack">
      <hgroup><h2>{title}</h2><p>{subject}</p></hgroup>
      <Combobox
        aria-label="Find"
        placeholder="Type to narrow the list"
        mode={:always_open}
        text={@search}
        options={@matches.first_items(most_shown)}
        no_options="There's nothing to choose."
        on.input={@search = value}
        on.pick={on.pick(value.position)}
      >
        view row(choice) {
          <div class="choice"><span>{choice.label}</span><small>{choice.detail}</small></div>
        }
      </Combobox>
      <div class="row"><button class="end" on.click={on.close()}>"Cancel"</button></div>
    </div>
  </Dialog>
}
