# Test Run Comparison Desk

This page helps a tester decide whether a release candidate can ship, when both it and the last release have failing tests. You paste the results of the two runs. The page pairs their tests, tells new failures from old ones, and groups the failures that seem to share a cause. You mark each group as blocking or tolerated, and the page gives a verdict with its reasons.

It has no server, so what you paste and decide stays in your browser. It's written in Stet, whose pages are experimental, and it has been tried only in Chromium.

## Compare two runs

Run `stet run --watch` in this folder, and open http://127.0.0.1:8080. The page opens on an example.

1. Press **Paste your runs**. If you've compared runs here before, that button is called **New comparison**, and Compare will ask you to press **Replace**.
2. Paste this under **Last release**:

   ```
   PASS logs in
   PASS pays by card
   FAIL prints a receipt | no printer
   FAIL sends an email | timeout after 30 s
   ```

3. Paste this under **Candidate**:

   ```
   PASS logs in
   FAIL pays by card | card declined
   PASS prints a receipt
   FAIL sends an email | timeout after 31 s
   ```

4. Press **Compare**. The page counts New failure 1, Old failure 1, Fixed 1 and Passing 1. The email's failure is an old one, because durations are masked. The verdict is **Not approved yet**, and its reasons are "1 new failure is undecided", "1 old failure carries over" and "1 test is fixed".
5. Find the group "card declined" under **New breakage**, and press **Blocking** in it. The verdict becomes **Blocked**, and its first reason is "1 test is marked blocking".
6. Press **Tolerated** in the same group, and type a note on why if you like. The verdict becomes **Approved**, and its first reason is "1 test is tolerated".
7. Press **Copy report** or **Download** to get the verdict as text. Its first line is "Verdict on Candidate: Approved".

Your own runs can be plain lists like these, JUnit XML, or CSV or cells from a spreadsheet. You can paste them or drop them as files, and add reruns below them. A test's name opens its messages. You can split and join groups under **Groups**, answer the page's guesses or pair a vanished test by hand under **Renames**, and choose which details don't count as a difference under **Masks**. Read the [limits](#limits) before you rely on a verdict.

## What is proved, and what is only tested

The rules that lead from two lists of results to a verdict are proved, for any results and any decisions. So no result is lost or counted twice, a missing or skipped test never counts as fixed, a new kind of error never passes for an old failure, and an undecided new failure always prevents approval. Most of the rules about how long your decisions last, and what the next release keeps, are proved too. No proof rests on a check at run time.

Three things that those proofs rely on are only tested:

- **Reading a run is mostly only tested.** That includes choosing a file's format, reading a table, and finding a line's name, status and message. A failure that's misread escapes the later rules.
- **Masking is only tested.** "The same kind of error" means whatever the masks make of two messages, once stacks are left out and error names such as TypeError are found.
- **The page around the rules is only tested.** Each step is proved by itself. No proof says that the page hands each answer to the next step, shows it and saves it, or that it never panics.

In each rule below, what comes before a mark such as *(Proved: rules/rows)* is proved, in that module of site/src/. Everything else is only tested.

## The rules

The desk is the comparison that's open, and its review is all that you've chosen about it. Marking a test blocking puts a block on it, which has nothing to do with the YAML blocks that a list may have. Tests that share a name are namesakes, and are told apart by number, as in `a (#2)`. A rule that follows a test into later runs follows that name and number, which another namesake may have taken.

Two comparisons are of "the same runs" if they have the same texts in the same files and reruns, in the same order, going by a SHA-256. The names of runs and files don't count, and a file that isn't UTF-8 goes by its bytes.

### The verdict

- **The release is Blocked** just when a test in a group is marked blocking, or the candidate fails any attempt at, skips or lacks a test that has a block. *(Proved: rules/verdict, rules/blocking)*
- **Otherwise it's Approved just when there's no open point,** and is Not approved yet while there is one. The open points are those listed here. *(Proved: rules/verdict)* Counting the lines that weren't understood, and noticing that what's saved can't be read, are only tested.
  - A new failure or a changed one is undecided.
  - A test that ran before and is now skipped or missing is undecided.
  - An old failure or a flaky test is undecided, and doesn't carry over.
  - A guessed rename is unanswered, and its test was failing or flaky, or its browser or platform differs. Any other guess is taken on trust, so a passing test that seems to have been renamed hasn't stopped running.
  - A line or a file wasn't understood, and hasn't been set aside.
  - The saved runs or review can't be read.
  - Nothing ran in the candidate.
- **An old failure or a flaky test carries over,** with no decision, just if its errors are all known, both runs have a message for each, and its name isn't shared. That's so whichever masks are on. *(Proved: rules/rows, rules/verdict)* Its group says so if a message is missing or the name is shared. A test with both troubles is counted only as having no message.
- **A failure has no message** if all that's compared of it is empty, or is "Failed", "Failure", "Error" or "Test failed". *(Proved: rules/messages)* Those count in any case, and with a colon after them, which is how a JUnit `type` alone is read. They also count as a YAML block's one compared `error` or `message` entry.
- **No rerun hides a failure.** In an approved release, each failed attempt is accounted for in one of two ways. You tolerated a test of that name with that kind of error or that very message, or the test had that kind in the last release, under the same name or a confirmed rename. This leaves out what an earlier version saved, and any line that was set aside. *(Proved: rules/verdict)*
- **Setting lines aside,** with These aren't test results, covers just those lines, and just for the same runs. No line starts out set aside. *(Proved: rules/dismissals)*
- **An unconfirmed rename is counted under one reason.** If its test was failing and its browser or platform differs too, that's the failure.

### Categories and attempts

- **Every result of either run is in exactly one category.** *(Proved: rules/comparison)* Only two runs are ever compared, so a test that one candidate adds and the next drops leaves no trace, unless it has a block.
- **A test is flaky** just when it has both a failed attempt and a passed one, and skipped just when it has neither, since a skip isn't an attempt. One that's flaky in the candidate is in Flaky, whatever it was before. *(Proved: rules/results, rules/rows)*
- **It's a New failure** just when it failed every attempt, and didn't do that in the release. So one that was flaky there counts as having passed. *(Proved: rules/rows)*
- **An error is known** if the test had that kind in any of the release's attempts. A test that fails every attempt in both runs is an Old failure if its errors are all known, and is otherwise Changed. *(Proved: rules/comparison)*
- **It's Fixed** just when it failed, and now passes under the same name or a confirmed rename. So a missing, skipped or flaky test never is. *(Proved: rules/rows)*

### Renames and namesakes

- **A name that's in both runs is paired with itself.** It's never both vanished or renamed, and new. *(Proved: rules/comparison)*
- **Two results whose names differ are paired only as a rename,** and never once you've called them different tests. *(Proved: rules/pairs, rules/partners)* The page guesses renames, and always pairs one that you confirmed.
- **A name is shared** just when either run has it more than once, and both of a renamed test's names count. *(Proved: rules/rows)* Each namesake is a result of its own.
- **A failure is paired with a namesake's pass** only if neither has a partner of another status left, among those that weren't renamed. *(Proved: rules/partners)* Renamed namesakes are guessed in order, whatever their statuses.
- **A toleration or a confirmed rename lapses in other runs if a name of its test is shared,** then or now. Any other answer about a rename stands in any runs. *(Proved: rules/decisions, rules/confirmations)* Neither is lost by a reload, or by comparing the same runs again, even after others. A rename that lapses is a guess again, or its two tests are unpaired.

### Groups and the report

- **Each test that fails, is flaky or stopped running is in a group,** after any splits and joins, and the groups hold no more tests than those. *(Proved: rules/groups)* A place in a group that you made lasts while the test has the same category and no other kind of error.
- **A test goes by its first error that isn't known,** or else by its first. *(Proved: rules/comparison)* Its errors are in the order of its attempts, and it's grouped by that one. Its group and the report show its other kinds, and say "failed 1 of 2 attempts" if it has several in the candidate. Its dialog has each attempt in both runs, with its file and message.
- **A group names those other kinds above its tests,** with how many of them have each. In a joined group, that includes any that are grouped by it. The commonest comes first, and ties go by the text that's shown, character by character. After five, it says how many more there are.
- **A YAML block's `error` entry, or else its `message` entry, leads its group's title,** without its key, enclosing quotes or `|-`. The other compared entries follow after " · ", with any text from outside the block, and are quieter on the page. Only the leading text counts toward a suggested join. An entry with no text doesn't lead, and an escape inside quotes is shown as it's written.
- **The verdict names four groups** that are blocking, and four that are tolerated. The report has them all.
- **The report lists what wasn't understood, and what was set aside.** Those from files that gave no result come first, and otherwise the release's are before the candidate's. Each list stops at 20, and says how many more there are.

### Decisions

- **A decision is kept for each test.** Nothing starts out decided. A decision reaches each test that it's made for and no other on the desk, and a note changes no decision. *(Proved: rules/decisions, rules/comparison, rules/groups)* So a test that later joins a tolerated group is undecided.
- **A test is tolerated only if you tolerated one of that name and category,** which had each of its kinds of error or those very messages, or else stopped running in the same way. That's so after any series of decisions and moves to a next release, leaving out what an earlier version saved. *(Proved: rules/session)* So a further kind of error makes it undecided, even a known one. A renamed test's failure is tolerated under the name that failed, and its skip under that pair of names.
- **Until Next release, it stays tolerated in later runs while all that holds,** if its names are the same and aren't shared. *(Proved: rules/decisions)* So that lasts if some of its errors go. It holds again if the test goes back to how it was, unless you've decided it since.
- **Tolerating a partly blocking group ends no block unless you're asked and agree.** Filing a decision ends no block but those on the tests that it's for. *(Proved: app, rules/decisions)* That must always hold. Such a group counts its blocking tests and lists them first, and the question says how many blocks would end. Declining changes nothing. Nor does agreeing, if the group or its blocks have changed meanwhile, as in another tab. Any other decision takes one press.
- **Ctrl+Z and Ctrl+Shift+Z undo and redo,** back to the last reload, change of runs or move to the next release.

### Blocks

- **Marking a test blocking puts a block on its name and number,** and on no other but its former name. It then shows as blocking in later runs, under either name, whenever it fails any attempt or stops running, until it's decided again. *(Proved: rules/decisions)* The former name counts even if it was only guessed, and rejecting that rename makes two tests with a block each.
- **Only a pass meets a block.** In a review with that one decision, later runs are Blocked unless a test passes every attempt under its name, its former name or a confirmed rename. *(Proved: rules/verdict)*
- **While its test passes,** a block is shown nowhere and can't be lifted. It blocks again, with its note, if a later candidate fails, skips or drops that test.
- **A block that's neither met nor shown in a group** is listed under **Still blocking** and in the report, with its note and whether its test is skipped or missing. That happens when a new test is skipped or deleted, or when a namesake fails in a group that doesn't show the block on its number in the candidate. A test in neither run is in no category.
- **Lifting a block** from that list tolerates nothing, and changes no other decision. *(Proved: rules/decisions)*
- **Deciding a test again** ends its block under both names, unless another test on the desk has the other one.

### Changing the runs

Three buttons lead back to the paste screen. Each screen opens at its top.

| Use | When | The runs | What's kept |
|-|-|-|-|
| **Edit runs** | There's another candidate for the same release, a rerun, or a mistake to mend | Both, as they are | Your masks, decisions, groups and answers |
| **Next release** | The candidate has shipped, and the next is to be measured against it | The candidate as the last release, and a blank candidate | Your masks and blocks |
| **New comparison** | The runs have nothing to do with those on the desk | Both blank | Nothing |

Runs are saved when you press Compare. Until then the browser asks before it leaves them. If another tab has changed the runs meanwhile, Compare asks before it replaces them.

The first three rules of Next release must always hold.

- **Moving on never clears anything that still needed your answer.** You can move on just when there's no open point, and a block isn't one. *(Proved: rules/review, rules/verdict)* That's checked when you press Next release, and again when you agree, since another tab may have changed the desk. If you're refused, the page stays where it is, keeps what you pasted, and lists the open points at its top until they're settled.
- **The new last release has exactly the candidate's results and attempts,** with the same name, files and reruns, unless you edit it. The new candidate is blank, with no name. *(Proved: runs, formats/whole_run)* Its field has the focus, though on a phone that's below the last release.
- **The page moves on only after you agree.** On the paste screen, only Compare changes the desk's runs, apart from discarding what can't be read. *(Proved: app, views/run_editor)* Nothing else on the desk changes until you press Compare and agree, either. Declining leaves you on that screen, and Cancel goes back to the desk as you left it. If another tab has changed the runs, the question says so.
- **The masks stay.** What you tolerated goes, as do the groups that you made, your answers about renames, and what you set aside. *(Proved: rules/review, rules/decisions)* The notes on what you tolerated go too, and a failure that shipped is then an old failure, by the usual rules.
- **Each name and number that had a block still has one.** So has each test in the candidate that was shown as blocking, even through a guessed rename or another namesake's block. *(Proved: rules/decisions)* Blocks keep their notes, and two on one name and number become one, with one of their notes. A blocked test also keeps the name that you confirmed for it, unless another block has that name. Two tests whose rename you rejected keep a block each, and no other test gets one. The masks and blocks are those on the desk when you agree.
- **The example has no Next release.**

### Files and reruns

- **Open files replaces the whole run,** reruns too. The buttons under it add files or a rerun, opened or pasted. Pressing a file's name puts its text in the field, to edit. Removing a rerun's last file removes the rerun.
- **Files that are given to a rerun, a blank text or a button that adds go there,** or make a new rerun if theirs has gone by the time they're read. They take nothing out of the run but a blank pasted text. The field gives its files to a rerun whenever it shows one of that rerun's texts. *(Proved: runs)*
- **A drop goes to the part that it's on.** A line under the field says what a drop there will do. That line and the file's name above count as the field, and files that are pasted count as dropped where the focus is.
  - A rerun takes those on its heading, its buttons or its list.
  - A drop on Add files or Open a rerun, on the Paste button beside it or between the two is like choosing the files with that button.
  - A blank pasted text gives way to them, in the field or in a rerun's list, unless it's all that the run has. An empty file isn't one, and stays.
  - Any other drop on a run replaces all of it.
- **A run is never left named after a file that it has lost.** A name that's one of its files', typed or not, is cleared when that file is removed, alone or with its rerun, or when the run is replaced, even if another file has the same name. A run that's replaced by one file, and then has no name, takes that file's. Any other name stays. *(Proved: runs)* Editing a file's text changes no name.
- **Files given together go in order of name,** character by character, so `10.xml` is before `2.xml`, and capitals come first. Added files go after those that are there, even if one has the same name. Each is read in its own format, and a test's name in two files is shared.
- **A rerun's result adds its attempts to a test** just if the run so far and the rerun each have that whole name once. Otherwise it's one more test. The other tests stay as they were. *(Proved: rules/reruns)*
- **No file that's read is passed over.** Each gives a result or something that isn't understood, and the run lists all of the latter. Each attempt from those files is in exactly one result, under its test's name, and no two results have the same name and number. *(Proved: formats/whole_run)* A file that's damaged, isn't UTF-8 or gives no result is listed by its name, which is "Pasted text" if it was pasted, among the "lines or files" that weren't understood. So is a pasted one that's left blank, unless it's all that the run has.
- **A text of over 5 MB (5,000,000 bytes) or 150,000 lines** isn't shown in the field, and can't be edited. The field says so, and still takes drops. The text is read and saved whole, and can be removed, or cleared if it was pasted.

### Choosing a file's format

- **A file is XML** if it starts with `<`, and has `<testsuite` or `<testcase` in it, or a first line that ends in `>` and can't be a list's failure. So `<Button /> renders ... ok` starts a list.
- **A file may be a table** if its first line has titles for a name and a status, or a status in one of its first two cells. Plain titles settle it, and a file that can't be a table is a list.
- **A file that could be either is a list if more of its lines fit only a list than fit only a table.** A row fits only a list if its first cell, or one after a comma and a space, is a list's line by itself, or if it would pass or skip what may be a list's failure. So `SKIP export | disabled` is a list, and `a | passed` is a table.
- **In a table with no titles,** the first result is also listed as not understood if it passes or skips what may be a list's failure.

### Reading a list

A list has a test on each line, as in `PASS name`, `name ... FAILED` or `not ok 3 - name`. Its message is on that line, or is indented below.

- **A line that may be a failure is never dropped,** unless it's in a YAML block. It's a failed result, a compared part of one's message, or listed as not understood. *(Proved: formats/plain_list)* The next rule says which lines those are.
- **A line that may say that its test failed never counts as a pass or a skip without being listed,** wherever it stands in its list. That must always hold, apart from the limits below. The words for a failure are fail, failed, failure, error, broken, "not ok" and "not passed", in any case, and a cross. Any of three signs is enough:
  - One is next to a separator, which is a colon, a dash, an arrow, three dots, a bar or a tab, as in `pays: failed - expected 200 OK`. The end of a name doesn't count, so `shows an error: ok` is a pass.
  - One stands out in capitals or square brackets, as in `pays FAILED, status: ok`.
  - One leads the line, or "failed" comes further on, where a message may follow, as in `Failed pays | expected 200 OK` or `pays failed: pending`. So `failed login is logged ... ok` and `error page loads: passed` are passes.
- **Nor is a pass or a skip understood if it may have any other status,** as `pays SKIPPED (gateway not OK)` may.
- **A failure that's indented under a passing or skipped test** is a result of its own.
- **Under a failure, an indented line is part of the message,** which ends at the next line that starts as a test does, such as with `FAIL`, `not ok`, `ok` or `[OK]`. So `b ... FAILED` is part of it, and so is a line that starts with OK, SUCCESS, PENDING, DISABLED, BLOCKED, IGNORED or UNTESTED. If such a line may be a failure but isn't compared, being in a traceback or beside pytest's `E` lines, it's also listed as not understood.
- **An indented `ok` or `not ok` result** is inside the next such result that's indented less. Its name is that result's whole name, " > ", and its own. If none follows, it keeps its name. The enclosing line is a result too, and other kinds of line keep their names.
- **An `ok` or `not ok` result is a skip** if it has `# SKIP`, `# skipped`, `# skipping` or `# TODO`, in any case. The hash needs a space before it, and one after it unless the word is in capitals. So `\# TODO`, `C# todo` and `#skip()` are part of a name.
- **A YAML block,** which is indented and runs from `---` to `...`, belongs to the result above it, whatever its status. Its `duration_ms`, `location` and `stack` entries are no part of the kind of error, and its other entries are. A failing test's dialog shows them all.

### Reading a table

- **A test's name** is its browser, platform, file, suite and class, in that order whatever the columns' order, and then its own name, joined by " > ". A title matches one of those five words once case, spaces, underscores, a leading "test" and a trailing "name" are set aside. Two columns that match one word both count, left first. An empty part, and a part equal to the next, are left out.
- **Its browser and platform** are what the columns for those two words hold. A blank cell, or a run with no such column, has none, and that differs from any that's given.
- **Its message** is every column, in order, whose title contains message, error, exception, failure, reason or detail, in any case. The paste screen names the columns that it ignored. A cell with the separator in it needs quotes, unless it's a message in the last column.
- **Its status** is in the first column titled status, result or outcome. If another of those gives a different one, or the row has cells beyond the titles and the last column isn't a message, it's read and also listed as not understood. Blank cells there count only in a failure's row.

### Reading a JUnit report

- **A report that isn't damaged has a result for each `<testcase>`.** If it has a `<failure>` or an `<error>`, it gives at least one failed result or line that isn't understood. If it has a further attempt, or a suite that counts a failure, it gives one of those or a flaky result. *(Proved: formats/junit)* That goes by the tags as they're found. Text outside its tags isn't understood.
- **Each further attempt that's found in a test is a failed attempt at it.** *(Proved: formats/junit)* Those are `<flakyFailure>`, `<flakyError>`, `<rerunFailure>` and `<rerunError>`. Each is read as a `<failure>` is, but without any `<system-out>` or `<system-err>` in it. They come after the test's own failure, or before its pass. One outside any test isn't understood. A test's own `<system-out>` is never compared.
- **A test's name** is its enclosing suites, outermost first, then its class name, then its own, joined as a table's parts are. That leaves out a suite that's just the class name with a dash and digits after it. The `<testsuites>` around a report isn't a suite.
- **Its status** is the worst that its tags, its `status` and its `result` give.
- **A suite that crashed** is listed as not understood, with its name. That's a `<testsuite>` or `<testsuites>` whose `errors` or `failures` is above zero, when nothing inside it, at any depth, failed an attempt or is listed.

### Masks

Two errors are of different kinds if any difference is left once stack traces, spacing and masked details are taken out. So "got 404" and "got 500" differ, unless you mask all numbers. The **Masks** tab shows what each mask hid in your runs.

- **No choice of masks makes two errors alike if their error names differ.** *(Proved: rules/failures)*
- **Timestamps** are masked whole, as in `2027-01-07 09:15`, `2027-01-07T09:15Z`, `07.01.2027 09:15:00`, `Jan 8, 2027` and `Fri Dec 18 09:15:02 UTC 2026`. A time without seconds needs a date before it, and a date with dots needs a time after it. A zone's name has to be UTC or GMT, though the last form takes other common ones too.
- **Ids** are UUIDs, hashes, long `0x` numbers, and numbers of four or more digits after `#`, `_` or `id=`. So are those after "id", "id:" or "pid" with a space on each side, as in `worker pid 4821`. A number whose preceding word is err, error, errno or code, in any case, isn't one. That includes `errorCode_1045`, and eight hex digits, as in `exit code C0000005`.
- **Stack traces** of two shapes are left out, whichever masks are on: Python's tracebacks, and lines such as `at load (shop.js:4:7)`, even if they end in " {". A message that's only a stack counts as no message.
- **Of pytest's output,** only the lines marked `E` are compared. It's known by a `def`, a `>` line or a `.py:` beside them. A message on the test's own line, a JUnit attribute, another tag and another cell are still compared.

### What's saved

- **If the saved review or runs can't be read,** as may happen after a rollback, the page says so. You can't decide anything or move on, and nothing overwrites what can't be read, until you discard it. Without its review, the page still compares runs and lets you edit them. Without its runs, it shows no verdict, and discarding them leaves an empty desk with your decisions. A browser that refuses to read its storage counts as unable to read both.
- **Taking over an earlier version's decisions tolerates nothing more, and changes no blocking.** *(Proved: rules/decisions)* Blocks are kept under the names that their tests had then. A toleration is kept if it covers a test on the desk when this version first opens, unless it was made for other runs and may be a copy from a renamed test.
- **The oldest confirmations don't record their runs, and lapse if a name is shared now.** *(Proved: rules/confirmations)* So do the oldest tolerations. The oldest lines that were set aside are asked about again.
- **Runs that were saved as one text each** open as one file each, with their decisions and what was set aside. A tolerated test is asked about again if its JUnit report has a further attempt with another kind of error, since that version never showed it. That version can't read the runs that this one saves, and says so. A run's name counts as any other name if its file had already gone, or wasn't recorded.

## Limits

### These can end in Approved

In reading a list:

- **A failure that reads just as a name does is missed.** `pays failed with status: ok`, `OK button failed with a timeout` and `Error pays: pending` are passes or skips. So is one in words that the page doesn't know, as `pays: timed out - expected 200 OK` is. Indented under a skip, `b failed` and `b: failed with a timeout` are its reason.
- **No failure is looked for** in a comment, a YAML block, a stack frame, a table's quoted cell or ignored column, or after PASS or SKIP. So `# of items ... FAILED` is a comment, a block's `not ok` is only output, and `PASS payment: failed` is a pass. The same goes for a line that starts with a tick, `[OK]`, `OK:` or `ok 1`.
- **Under a failure or a skip, an indented `b ... ok` is message text,** so b isn't counted.
- **`FAIL cart: pays` is read as "cart", failing with "pays",** so it carries over, though it may be a test with no message.
- **A name loses a leading minus, and a time in brackets at its end.** So `FAIL 1 is refused | x` carries over from `FAIL -1 is refused | x`, and `waits (30 s)` is the same test as `waits (5 s)`.

In reading a table or a report:

- **In a file that could be a list or a table, the minority is misread.** A table of just `SKIP link | failed` is a list's skip, though not if it has commas with no spaces. `pays FAILED | pending` among as many rows such as `a | passed` is a table's skip.
- **A name with commas and no quotes can turn a row's failure into a pass,** as in `shows loading, success, and empty states,failed,boom`.
- **Two stray quotes swallow the rows between them,** failures included.
- **With no titles, a second status goes unseen** after the first row, so `b,passed,failed` is a pass. With commas, it's unseen in the first row too.
- **Some text that isn't an error counts as a message, so its failure carries over.** That's so for `N/A` or `-` under Error, a count under Errors, a description under Details, a duration in the third column of a table with no titles, and `<failure type="failure" message="Failed"/>`.
- **A JUnit status that the page doesn't know, such as `timedOut`, is a skip,** which needs no decision if the test is new.
- **A run that was cut short isn't noticed if the lost tests are new.** A JUnit suite's `tests="5" errors="3"` isn't checked if it shows any failure, and a list's plan, such as `1..3`, never is.

In comparing and deciding:

- **The masks go by a detail's shape, and hide some real differences,** such as a wrong date, unless you switch them off. `status #1045`, `paid=2000`, the color `#111111` and the digits of `1.2345678e10` are masked as ids, and `2.3.0.0` and `localhost:27017` as addresses. All paths under `/tmp/` are alike.
- **A line that has a stack frame's shape is never compared,** as with `at index(3)`, `at 10:42` and `at startup (db:5432)`.
- **A passing test can vanish behind a guess.** `PASS cart > pays by card` against `PASS cart > pays by cash` needs no confirmation.
- **Names with the same words in another order can be paired crosswise,** as `converts EUR to USD` and `converts USD to EUR` can when their suite is renamed. If you confirm that guess, a new failure may pass for an old one.
- **Deleting or replacing a failing namesake can look like a fix,** as `FAIL a | x` and `PASS a` do against two of `PASS a`.
- **Another test's pass can meet a block.** That's so if the blocked test is deleted and the one that it was guessed to be a rename of passes, or if a passing namesake takes its number. A group may also show the block on another namesake, and deciding about that one ends it.
- **A tolerated test that's fixed and then breaks in the same way again is tolerated without asking,** until Next release.
- **One wrong toleration from an early version can survive,** if it was copied to a renamed test's former name, and the new name's was changed before a later version opened. It can be taken back by hand.

### These ask more of you than they need to

- **Some honest passes and skips are listed as not understood,** where the line can't settle it. That's so for `auth: error page loads ... ok`, `failed login: shows a hint ... ok` and `t.py::test_x SKIPPED (known failure: bug 12)`.
- **A name with ERROR in it makes a failure,** as in `logs ERROR lines ... ok`, unless the status comes first.
- **A detail that the masks miss makes an old failure Changed.** Days and months are known only by their three-letter English names, so they miss `January 8, 2027`. They also miss `pid 4821 exited`, `(pid 4821)` and `pid: 4821`. Stacks of other shapes, such as Go's, Ruby's and a traceback on one line, are compared as text.
- **A test keeps only its latest decision and note.** So if you tolerate a namesake again for other runs and then go back to the first, it's undecided there, and its note is gone.
- **A block that an earlier version saved may be listed wrongly,** although its test was decided again, or passes under its other name. Lift it if so. One of the oldest can also be listed as missing because its test's name is now read differently, as with a table's browser. That test is then no longer blocking, so mark it again.

### These affect what you see

- **The report gives only a joined group's first error,** with "(and 1 more)". The errors that its other tests go by aren't in the report.
- **A note spreads to tests that it wasn't written for.** The report gives a group's notes as one, even for a test that joined the group later. Typing in that note gives each test all of them.
- **On a phone, a long test name runs out of its group, and the page scrolls sideways,** if the name has no spaces to wrap at.
- **The page doesn't read whole console logs, or XML other than JUnit.** A large NUnit report can freeze it for a minute, and gives no results.
- **Pasting a huge text is slow,** since the browser lays it out before the page hears of it, at about 2 MB a second. Drop or open it instead.

## The code

In site/src/, runs.stet holds a run's files and reruns, formats/ reads them, and rules/ compares two runs. Those have no vars or views. saved.stet keeps the runs and the review, desk.stet derives the rest, and views/ draws it. This checks it all:

    stet prove --thorough && stet test --thorough --scripts

The page tests are filed by subject, and share page_helpers.tests. A test has 30 seconds for each of its runs, so only a heavy one needs `set_time_limit`. rerun_model.tests compares the rules with a plain model of files, reruns, categories and the verdict. Keep that model and the spec functions apart from the code that they check, however alike they look. One test has the result lines of real runs of unittest, Rust's test harness and `go test`. All the other lists, tables and reports are written by hand or generated.

The scripts in test/ drive the built page in Chromium, with what's in test/support/:

- **many_tests.py** compares runs of 10,000 tests in each format, and tries 500 messages of 4 KB, 10,000 deleted blocking tests and 10,000 crashed suites. Pasting, comparing or editing takes up to about five seconds, and each other step well under one.
- **many_files.py** drops 10,000 tests as 500 files, which is about as quick as one, and reruns them all. It also makes several drops at once, and a group with 10,000 other kinds of error.
- **huge_files.py** gives the page two JUnit reports of 57 MB, by each way that they can reach the field, and allows no step ten seconds.
- **next_release.py** moves on from 500 files, and from 10,000 blocked tests that were renamed, in about two seconds a step.
- **refused_storage.py** opens the page in a browser that refuses it storage.

The page uses Stet's look, data_table, code_view, diff_view, undo, uploads, icons, dialog, toasts, tabs, tooltips, shortcuts and combobox. It leaves out:

- **sortable,** since files and reruns keep the order that they're given in, tests have no order within a group, and the group to join may be pages away.
- **menus,** since that group is picked from a list that needs a search.
- **tree_view and data_table for a run's files,** which are a short row each in a fixed order, under buttons for each rerun. Nothing there folds, sorts or filters.
- **uploads' list,** since no file is sent anywhere.
- **panes,** since the page scrolls as one, and the verdict needs only one width.
- **diff_view for a renamed test's name,** which is a few words in a row of a list. Those are marked with `diff.words`.
