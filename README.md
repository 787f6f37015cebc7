# Test Run Comparison Desk

The last release has failing tests, and so does today's candidate. This page pairs the two runs, tells new breakage from old, and gives a release verdict with its reasons. It has no server: what you paste and decide stays in your browser. It's written in Stet, whose pages are experimental, and has been tried only in Chromium.

    stet run --watch    # serves it at http://127.0.0.1:8080
    stet prove --thorough && stet test --thorough --scripts

## An open question

Should a passing test that moves to another browser or platform need confirming? If Safari is dropped as Firefox is added, "Safari > login" is guessed to be renamed "Firefox > login". That withholds approval if it was failing, but if it was passing it's taken on trust, as any guessed rename is.

## Using it

It opens on an example. Press **Paste your runs** for your own.

1. Paste or drop each run as JUnit XML, as CSV or spreadsheet cells, or as a plain list (`PASS name`, `name ... FAILED`, `not ok 3 - name`) with messages indented below. It doesn't read whole console logs.
2. Under **Groups**, split or join the groups, and mark each blocking or tolerated, with a note if you like. A test's name opens its messages.
3. Under **Renames**, confirm or reject the guesses, or pair a vanished test by hand. **Masks** chooses which details don't count as a difference.
4. Copy or download the report. For the next candidate, use **Edit runs**, which keeps your decisions.

Ctrl+Z and Ctrl+Shift+Z undo and redo, back to the last reload or change of runs.

## How a run is read

- **A JUnit test's name** is its enclosing suites, outermost first, then its class name, then its own, joined by " > ". That leaves out an empty part, a part equal to the next, and a suite that's just the class name with a dash and digits after it. The `<testsuites>` around a report isn't a suite.
- **A table's test** is named by its browser, platform, file, suite and class, in that order whatever the columns' order, and then its own name, joined by " > ". A title matches one of those five words once case, spaces, underscores, a leading "test" and a trailing "name" are set aside. Two columns that match one word both count, left first. An empty part, and a part equal to the next, are left out.
- **A table's message** is every column, in order, whose title contains message, error, exception, failure, reason or detail, in any case. The paste screen names the columns that it ignored. A cell with the separator in it needs quotes, unless it's the last.
- **In a list, an indented `ok` or `not ok` result** is inside the next such result that's indented less. Its name is that result's whole name, " > ", and its own. If none follows, it keeps its name. The enclosing line is a result too, and other kinds of line keep their names.
- **In a list, an indented block** from `---` to `...` belongs to the result above it, whatever its status. Its `duration_ms`, `location` and `stack` entries are no part of the kind of error, and its other entries are. A failing test's dialog shows them all.
- **A block's `error` entry, or else its `message` entry,** leads its group's title, on the page and in the report, without its key, enclosing quotes or `|-`. The other compared entries follow after " · ", with any text from outside the block, and are quieter on the page. Only the leading text counts toward a suggested join, though all of it makes the kind of error. An entry with no text doesn't lead, and an escape inside quotes is shown as it's written.

## Tests that share a name

A name is shared if either run has it more than once. For a renamed test, either of its names counts. Each namesake is a result of its own, and a failure is paired with a pass only if there's no other partner for either. The runs can't say which is which, so the tester must.

- An old failure with a shared name withholds approval until it's decided. That's a reason of its own in the verdict and the report, and its group says why. One that also has no message is counted only under that reason.
- When either run's text changes, a tolerated decision carries over only if the name wasn't shared when it was made, and isn't now. Otherwise it holds for just the two texts that it was made for. So a reload loses none, and nor does renaming a run, or comparing the same two texts again, even after others. Blocking lasts as it does for any test.
- A decision that an earlier version of the page saved doesn't record its runs. It lapses if it tolerates a name that's shared in the runs on the desk, and is otherwise taken to have been made about an unshared one.

**A limit:** where nothing that the page reads tells namesakes apart, one that's replaced by another can still look fixed.

## Masking, and its limits

Masking is a guess from a detail's shape. The **Masks** tab shows what it hid in your runs. It can hide a real difference, such as a wrong date, and a detail that it misses makes an old failure Changed.

- **Timestamps** are masked whole, as in `2027-01-07 09:15`, `2027-01-07T09:15Z`, `07.01.2027 09:15:00` and `Fri Dec 18 09:15:02 UTC 2026`. A time without seconds needs a date before it, and a date with dots needs a time after it. Only English names of days and months are known. A zone's name has to be UTC or GMT, though the last form takes other common ones too.
- **Ids** are UUIDs, hashes, long `0x` numbers, and numbers of four or more digits after `#`, `_`, "id" or "pid". A number whose preceding word is err, error, errno or code, in any case, isn't one. A code after any other word, as in `status #1045` or `errorCode_1045`, is still hidden, and so is one that looks like a hash, such as `C0000005`. A change in those is missed unless you switch the mask off.
- **Stack traces** of two shapes are left out, whichever masks are on: Python's tracebacks, and lines such as `at load (shop.js:4:7)`, even if they end in " {". A message that's only a stack counts as no message. Stacks of other shapes, such as Go's and Ruby's, are compared as text.

## Where the brief is silent

The owner has accepted these choices.

- **What else withholds approval?** Besides an undecided new failure: an undecided changed failure, an undecided test that ran before and is now skipped or missing, an unconfirmed rename of a test that was failing, a pasted line that wasn't understood and hasn't been dismissed, or a candidate in which nothing ran. An old failure doesn't, unless it's marked blocking, or is undecided and has a shared name or no message in either run, since nobody can then tell whether it's the same failure. A guessed rename of a test that wasn't failing is taken on trust.
- **What's a different kind of error?** Any difference that's left once stack traces, spacing and masked details are taken out. So "got 404" and "got 500" differ, unless you mask all numbers.
- **How long does a decision last?** It's kept for each test. A test that joins a tolerated group is undecided, and so is a tolerated one whose error or category changes, or whose name is shared when a run changes. A blocking test blocks for as long as it's in any group. Only two runs are ever compared, so a test that one candidate adds and the next drops leaves no trace.

## The rules, and how they're checked

These are proved, in site/src/rules/, for any two lists of results.

| Rule | Where |
|-|-|
| Every result of either run is in exactly one row, which has one category, whatever pairs are proposed. | pairs, rows |
| Two results whose names differ are paired only as a rename. Putting a browser, platform, file, suite, class or enclosing result in a name is only tested. | pairs |
| A test is fixed just when it failed, and now passes under the same name or a confirmed rename. So a missing or skipped test never is. | rows |
| A test that fails in both runs is changed just when its kind of error differs. No choice of masks makes it an old failure if the error names that were found, such as TypeError, differ. | rows |
| A test's name counts as shared just when either run has it, or its former name, more than once. | rows |
| An undecided old failure needs a decision just when its name is shared or no message was read for it, and no mask turns a message into none. | rows, verdict, masks |
| The release is blocked just when a test is marked blocking, and approved just when none is and nothing above withholds it. So an undecided new failure always prevents approval. | verdict |
| In an approved release, each failing test is tolerated or is known to have failed before, with a message in both runs, and each that stopped running is tolerated. | verdict |
| In an approved release, each failure with a shared name was tolerated for runs with the same fingerprint, a SHA-256 of their two texts. Tolerating a test covers an undecided one in runs with another fingerprint only if the name is shared in neither. Making the fingerprint is only tested. | verdict, decisions |
| After any splits and joins, each test that fails or stopped running is in a group, and the groups hold no more tests than those. | groups |
| Nothing starts out decided. A decision never changes a test that's filed under another key (its name and number), and a note changes no decision. | decisions |

The rest is only tested:

- reading the formats, pairing namesakes and guessing renames
- masking, leaving out stacks and a test's own duration, and finding a message's kind of error and its error names
- that no two tests share a key, that a decision reaches its own tests, and when else it lapses
- which group a test is in, its title, the joins that are suggested, and the counts in the verdict's reasons
- all that the page draws, the report, saving, two tabs at once and undo

The reports in the tests are written by hand or generated, and none is a real runner's own file.

test/large_runs.py drives the built page with two runs of 10,000 tests, as JUnit and then as nested lists with blocks. Pasting or comparing those takes up to three seconds, and each step after that well under one.

## The code

In site/src/, formats/ reads a run and rules/ compares two. Neither has vars or views. saved.stet keeps the runs and the review, desk.stet derives the rest, and views/ draws it.

The page uses Stet's look, data_table, code_view, diff_view, undo, uploads, icons, dialog, toasts, tabs, tooltips, shortcuts and combobox. It leaves out:

- **sortable,** since tests have no order within a group, and the group to join may be pages away.
- **menus,** since that group is picked from a list that needs a search.
- **panes,** since the page scrolls as one, and the verdict needs only one width.
- **diff_view for a renamed test's name,** which is a few words in a row of a list. Those are marked with `diff.words`.
