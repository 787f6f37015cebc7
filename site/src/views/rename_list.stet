// The renames, for the tester to confirm, reject or add to.
import diff
import icons { Icon }
import ../desk
import ../rules/pairs { Rename }
import ../rules/renames { Name }
import ../rules/results { TestId }
import ../rules/rows { Row }
import ../rules/verdict
import ./marks { CategoryBadge, TestName }
import ./picker { Choice, Picker }

// Those that the verdict depends on come first.
live paired = desk.all_rows
  .filter(row => row.pair.rename() is not none)
  .sorted_by(row => verdict.doubt_about(row.pair) is none)

live gone = desk.all_rows.filter(row => row.category == :vanished)
live newcomers = desk.all_rows.filter(row => row.pair.before is none)
live guesses = @paired.filter(row => row.pair.tie == :guessed).filter_map(row => row.pair.rename())

pub view RenameList() {
  <div class="renames">
    <section class="sheet paired">
      <header>
        <hgroup>
          <h2>"Paired under a new name"</h2>
          <p>
            "These are guessed from the names. If the test was failing or flaky, or its browser or "
            "platform differs, the verdict waits for your word."
          </p>
        </hgroup>
        if @guesses.size > 1 {
          <button class="small" on.click={desk.answer(@guesses, true)}>
            "Confirm all {@guesses.size.with_commas()}"
          </button>
        }
      </header>
      if @paired.is_empty() { <p class="empty">"No test seems to have been renamed."</p> }
      <ul tabindex="-1">
        for row in @paired key row.pair.id() row_height 72 { <li><PairedTest row={row}/></li> }
      </ul>
    </section>
    if not @gone.is_empty() and not @newcomers.is_empty() { <Unpaired/> }
  </div>
}

view PairedTest(row: Row) {
  rename = row.pair.rename() else return

  <NameChange from={rename.from.label()} to={rename.to.label()}/>
  if row.pair.tie == :guessed and verdict.doubt_about(row.pair) is some(doubt) {
    <span class="badge warning">
      if doubt == :unconfirmed_move {
        "Other browser or platform"
      } else if row.pair.was(:flaky) {
        "Was flaky"
      } else {
        "Was failing"
      }
    </span>
  }
  <CategoryBadge category={row.category}/>
  <button
    class="small"
    aria-label="Same test: {rename.to.label()}"
    aria-pressed={row.pair.tie == :confirmed}
    on.click={desk.answer([rename], true)}
  >
    if row.pair.tie == :confirmed { <Icon name={icons.check}/> }
    "Same test"
  </button>
  <button
    class="small"
    aria-label="Different tests: {rename.to.label()}"
    on.click={desk.answer([rename], false)}
  >
    "Different tests"
  </button>
}

view NameChange(from: Str, to: Str) {
  words = diff.words(from, to)

  <div class="names">
    <div class="from muted">
      for at, word in words key at {
        if word.kind == :removed {
          <del>{word.text}</del>
        } else if word.kind == :same {
          {word.text}
        }
      }
    </div>
    <div class="to">
      <Icon name={icons.corner_down_right}/>
      for at, word in words key at {
        if word.kind == :added { <ins>{word.text}</ins> } else if word.kind == :same { {word.text} }
      }
    </div>
  </div>
}

view Unpaired() {
  var pairing: TestId? = none

  <section class="sheet unpaired">
    <header>
      <hgroup>
        <h2>"Vanished"</h2><p>"If one of these lives on under another name, pair it by hand."</p>
      </hgroup>
    </header>
    <ul tabindex="-1">
      for row in @gone key row.pair.id() row_height 52 {
        <li>
          <div class="names"><TestName id={row.pair.id()}/></div>
          <button
            class="small"
            aria-label="Pair {row.pair.id().label()}"
            on.click={@pairing = row.pair.id()}
          >
            "Pair…"
          </button>
        </li>
      }
    </ul>
  </section>
  if @pairing is some(from) {
    <Picker
      title="What's it called now?"
      subject={from.label()}
      choices={choices_for(from, @newcomers)}
      on.close={@pairing = none}
      on.pick={
        desk.answer([Rename { from, to: @newcomers[value].pair.id() }], true)
        @pairing = none
      }
    />
  }
}

fn choices_for(from: TestId, candidates: [Row]) -> List<Choice> {
  old_name = Name(from.name)
  List
    .filled_by(candidates.size, position => {
      row = candidates[position]
      Choice { position, label: row.pair.id().label(), detail: row.category.label }
    })
    .sorted_by(choice => -old_name.likeness_to(Name(choice.label)))
}
