// The screen where runs are pasted. It works on a draft, so nothing is lost until Compare is
// pressed.
import icons { Icon }
import router
import widgets/dialog
import ../desk
import ../formats/whole_run
import ../navigation
import ../runs { Runs }
import ../saved
import ./run_field { RunField }

// A new comparison starts with a blank review, and one whose runs are edited keeps its own. The
// next release keeps just the masks and the blocks.
pub table Purpose | title: Str {
  new_comparison  | "Paste two test runs"
  edit_runs       | "Edit the runs"
  next_release    | "Paste the next candidate"
}

pub view RunEditor(purpose: Purpose, on.close, on.refuse) {
  var opened_with = match purpose {
    :new_comparison => Runs {}
    :edit_runs => saved.pasted
    :next_release => saved.pasted.for_next_release()
  }

  var desk_runs = saved.pasted
  var draft = @opened_with
  var files_being_read = 0

  live release_files = whole_run.read_files(@draft.release.rounds)
  live candidate_files = whole_run.read_files(@draft.candidate.rounds)
  live release = whole_run.combined(@release_files)
  live candidate = whole_run.combined(@candidate_files)
  live is_ready = not @release.results.is_empty() and not @candidate.results.is_empty()

  // Moving on has to clear what she tolerated, so it needs the review too.
  live can_save =
    not saved.are_runs_unreadable and not (purpose == :next_release and saved.is_review_unreadable)

  // Nothing on this screen but Compare changes the runs on the desk.
  claim never uses saved.start_over except [compare]
  claim never uses saved.change_runs except [compare]

  task guard_draft {
    run while @draft != @opened_with

    await router.ask_before_leaving("Leave without comparing these runs?")
  }

  action compare() {
    skip if running

    is_agreed = match purpose {
      :new_comparison => desk.is_example or await confirm_replacing()
      :edit_runs => saved.pasted == @desk_runs or await confirm_overwriting()
      :next_release => await confirm_moving_on(is_stale: saved.pasted != @desk_runs)
    }

    if not is_agreed or not @can_save { return }
    match purpose {
      :new_comparison => saved.start_over(@draft)
      :edit_runs => saved.change_runs(@draft)
      :next_release => if not desk.move_on(@draft) {
        await on.refuse()
        return
      }
    }

    navigation.reset()
    await on.close()
  }

  <main class="editor">
    <hgroup>
      <h2>{purpose.title}</h2>
      <p>
        match purpose {
          :new_comparison => "They're compared in this browser, and aren't sent anywhere."
          :edit_runs => {
            "Your decisions are kept, but a tolerated test is asked about again if it has a new error, "
            "or if its name is shared and either run changes."
          }
          :next_release => {
            "The candidate that shipped becomes the last release. "
            "Your masks and blocks are kept, but not what you tolerated."
          }
        }
      </p>
    </hgroup>
    <div class="pair">
      <RunField
        side={:release}
        starts_focused={purpose != :next_release}
        run={edit @draft.release}
        found={@release}
        found_in_files={@release_files}
        being_read={edit @files_being_read}
      />
      <RunField
        side={:candidate}
        starts_focused={purpose == :next_release}
        run={edit @draft.candidate}
        found={@candidate}
        found_in_files={@candidate_files}
        being_read={edit @files_being_read}
      />
    </div>
    <div class="row">
      <button
        class="primary"
        disabled={not @is_ready or @files_being_read > 0 or not @can_save}
        on.click={compare()}
      >
        "Compare"
      </button>
      <button on.click={on.close()}>"Cancel"</button>
      if @files_being_read > 0 {
        <span class="muted">"Reading {@files_being_read.with_noun("file", "files")}…"</span>
      } else if not @is_ready {
        <span class="muted">"Each run needs at least one result."</span>
      }
      <button
        class="ghost end"
        disabled={@files_being_read > 0}
        on.click={@draft = Runs { release: @draft.candidate, candidate: @draft.release }}
      >
        <Icon name={icons.arrow_left_right}/>"Swap them"
      </button>
      if runs.is_blank(@draft.release.rounds) and runs.is_blank(@draft.candidate.rounds) {
        <button class="ghost" on.click={@draft = runs.example}>"Fill in the example"</button>
      }
    </div>
    <FormatGuide/>
  </main>
}

fn confirm_replacing() -> Bool {
  await dialog.confirm(
    "Replace the comparison on the desk?",
    detail: "Its runs and your decisions about them will be gone.",
    accept: "Replace",
    is_destructive: true,
  )
}

fn confirm_moving_on(is_stale: Bool) -> Bool {
  warning = if is_stale { "Another tab has changed its runs since you began. " } else { "" }
  await dialog.confirm(
    "Replace the comparison on the desk?",
    detail: "{warning}Its runs will be replaced by these. What you tolerated, grouped by hand, "
      + "answered about renames or set aside will be gone. Your masks and blocks stay.",
    accept: "Replace",
    is_destructive: true,
  )
}

fn confirm_overwriting() -> Bool {
  await dialog.confirm(
    "Replace the runs that another tab saved?",
    detail: "They've changed since you began editing, and those changes will be gone.",
    accept: "Replace",
    is_destructive: true,
  )
}

table Sample  | title: Str                         | text: Str {
  plain_list  | "A plain list"                     | "PASS adds an item\nFAIL pays by card\n  TimeoutError: no answer"
  spreadsheet | "CSV, or cells from a spreadsheet" | "name,status,message\nadds an item,passed\npays by card,failed,TimeoutError: no answer"
  junit       | "JUnit XML"                        | "<testcase name=\"pays by card\">\n  <error>TimeoutError: no answer</error>\n</testcase>"
}

view FormatGuide() {
  <section class="formats" aria-label="What you can paste">
    for sample in Sample.all {
      <div><h3>{sample.title}</h3><pre>{sample.text}</pre></div>
    }
  </section>
}
