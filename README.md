# Test Run Comparison Desk

The last release has failing tests, and so does today's candidate. This page pairs the two runs, tells new breakage from old, and gives a release verdict with its reasons. It has no server: what you paste and decide stays in your browser. It's written in Stet, whose pages are experimental, and has been tried only in Chromium.

    stet run --watch    # serves it at http://127.0.0.1:8080
    stet prove --thorough && stet test --thorough --scripts

## Limits

Each of these can end in Approved. The owner has accepted the first five.

- **Under a failure or a skip, an indented `b ... ok` is message text,** so b isn't counted.
- **`FAIL cart: pays` is read as "cart", failing with "pays",** so it carries over with no decision, though it may be a test with no message.
- **No failure is looked for in a comment, in the block of a passing or skipped test, or after PASS or SKIP.** `# of items ... FAILED` is a comment, a block's `not ok` is only output, and `PASS payment: failed` is a pass. The same goes for a line that starts with a tick, `[OK]`, `OK:` or `ok 1`.
- **A number after "status" isn't an error code.** `status #1045` and `status #2013` are masked alike, since only err, error, errno and code count.
- **One wrong decision that an early version tolerated can survive,** if it was copied to a renamed test's former name and the new name's was changed before a later version opened. It can be taken back by hand.

In reading a list:

- **A failure that reads just as a name does is missed.** `pays failed with status: ok`, `OK button failed with a timeout` and `Error pays: pending` are passes or skips. So is one in words that the page doesn't know, as `pays: timed out - expected 200 OK` is. Indented under a skip, `b failed` and `b: failed with a timeout` are its reason.
- **A file that could be a list or a table goes by most of its lines,** so a failure among the others can be misread. "How a run is read" has the rule.
- **A name loses a leading minus, and a time in brackets at its end.** So `FAIL 1 is refused | x` carries over from `FAIL -1 is refused | x`, and `waits (30 s)` is the same test as `waits (5 s)`.
- **A run that was cut short isn't noticed if the lost tests are new.** A plan such as `1..3` isn't checked. Nor is a JUnit suite's `tests="5" errors="3"`, if it shows any failure.

In reading a table or a report:

- **A name with commas and no quotes can turn a row's failure into a pass,** as in `shows loading, success, and empty states,failed,boom`.
- **Two stray quotes swallow the rows between them,** failures included.
- **With no titles, a second status goes unseen** after the first row, so `b,passed,failed` is a pass. With commas, it's unseen in the first row too.
- **A cell that isn't an error counts as a message, so its failure carries over.** That's so for `N/A` or `-` under Error, a count under Errors, a description under Details, and a duration in the third column of a table with no titles.
- **`<failure type="failure" message="Failed"/>` counts as having a message,** so it carries over too.
- **A JUnit status that the page doesn't know, such as `timedOut`, is a skip,** which needs no decision if the test is new.

In comparing and deciding:

- **The masks hide some real differences.** `paid=2000`, the color `#111111` and the digits of `1.2345678e10` are masked as ids, and `2.3.0.0` and `localhost:27017` as addresses. All paths under `/tmp/` are alike. A line such as `at index(3)` or `at 10:42` is left out as a stack frame, whichever masks are on.
- **A passing test can vanish behind a guess.** `PASS cart > pays by card` against `PASS cart > pays by cash` needs no confirmation.
- **Names with the same words in another order can be paired crosswise,** as `converts EUR to USD` and `converts USD to EUR` can when their suite is renamed. If you confirm that guess, a new failure may be an old one.
- **Deleting a failing namesake can look like a fix,** as `FAIL a | x` and `PASS a` do against two of `PASS a`.
- **Deleting a blocked test can meet its block,** if a namesake passes, or the test that it was guessed to be a rename of.
- **A tolerated test that's fixed and then breaks in the same way again is tolerated without asking,** until Next release.

## Using it

It opens on an example. Press **Paste your runs** for your own.

1. Paste or drop each run, in one file or many, as JUnit XML, as CSV or spreadsheet cells, or as a plain list (`PASS name`, `name ... FAILED`, `not ok 3 - name`) with messages indented below. Add any reruns below it. It doesn't read whole console logs, or other XML. A large NUnit report can freeze it for a minute, and gives no results.
2. Under **Groups**, split or join the groups, and mark each blocking or tolerated, with a note if you like. A test's name opens its messages.
3. Under **Renames**, confirm or reject the guesses, or pair a vanished test by hand. **Masks** chooses which details don't count as a difference.
4. Copy or download the report.

Three buttons lead back to the paste screen. Each screen opens at its top.

| Use | When | The runs | What's kept |
|-|-|-|-|
| **Edit runs** | There's another candidate for the same release, a rerun, or a mistake to mend | Both, as they are | Your masks, decisions, groups and answers |
| **Next release** | The candidate has shipped, and the next is to be measured against it | The candidate as the last release, and a blank candidate | Your masks and blocks |
| **New comparison** | The runs have nothing to do with those on the desk | Both blank | Nothing |

Ctrl+Z and Ctrl+Shift+Z undo and redo, back to the last reload, change of runs or move to the next release. Runs are saved when you press Compare. Until then the browser asks before it leaves them, and Compare asks first if another tab has changed the runs meanwhile.

If the saved review or runs can't be read, as may happen after a rollback, the page says so and withholds approval. Nothing can be decided, and nothing overwrites what can't be read, until you discard it. Without its review, the page still compares runs and lets you edit them. Without its runs, it shows no verdict, and discarding them leaves an empty desk with your decisions. A browser that refuses to read its storage counts as unable to read both.

## Moving on to the next release

Three rules must always hold:

- **Moving on never clears anything that still needed your answer.** You can move on only when nothing withholds approval, apart from blocks. Otherwise the page stays where it is, and lists the reasons at its top until they're settled. That goes for the desk as it is when you agree, since another tab may have changed it. If you're refused then, the desk stays as it is, and so does what you pasted.
- **The new last release has exactly the results and attempts that the candidate had,** unless you edit it. It has the same name, files and reruns, in the same order.
- **Nothing on the desk changes until you press Compare and agree.** Declining leaves you on the paste screen, and Cancel goes back to the desk as you left it.

The rest:

- **The candidate starts blank,** with no name, and its field has the focus. On a phone that's below the last release, since the screen opens at its top. Either run can be edited as usual.
- **What you tolerated goes,** with its notes. So do the groups that you made by hand, your answers about renames, and what you set aside as not being results. A failure that shipped is then an old failure, by the usual rules.
- **The masks stay, and so do blocks,** with their notes, even on a test that has since passed. A blocked test also keeps the name that you confirmed for it in the candidate that shipped, unless another block has that name. Two tests whose rename you rejected keep a block each.
- **A test in the candidate that its group shows as blocking stays so.** If that was through a guessed rename, or another namesake's block, it gets a block of its own. Two blocks on one name and number become one, with one of their notes.
- **If another tab has changed the runs meanwhile,** Compare's question says so. The masks and blocks are those on the desk when you agree.
- **The example has no Next release.** Nor can you move on while the saved review can't be read, since what it tolerates couldn't be cleared.

## Files and reruns

- **Open files replaces the whole run,** reruns too. The buttons under it add files or a rerun, opened or pasted. Pressing a file's name puts its text in the field, to edit.
- **A text of over 5 MB (5,000,000 bytes) or 150,000 lines** isn't shown in the field, and can't be edited. The field says so, and still takes drops. The text is read and saved whole, and can be removed, or cleared if it was pasted. Drop or open so large a text, since the browser lays out a paste before the page hears of it, at about 2 MB a second.
- **Files that are dropped on a rerun are added to it.** That's its heading, its buttons, its list, or the field while that shows one of its texts. A drop on Add files or Open a rerun is like choosing the files with that button, and so is one on the Paste another or Paste a rerun beside it, or between the two. If a rerun has gone by the time its files are read, they make a new one.
- **Files that are dropped on a blank text take its place,** in the field or in a rerun's list. That's any pasted text with nothing in it, however it came to be blank, unless it's all that the run has. An empty file isn't one, and stays.
- **Any other drop on a run replaces all of it.** A line under the field says what a drop there will do. That line and the file's name above count as the field. Files that are pasted count as dropped where the focus is.
- **A run with no name that's opened from one file** takes that file's name. A name that's one of its files', typed or not, is cleared when that file is removed, alone or with its rerun, or when the run is replaced. That's so even if another file has the same name. Any other name stays, and adding files or editing their text changes none. In what an earlier version saved, the name of a file that had already gone, or that wasn't recorded, counts as any other name.
- **Files given together go in order of name,** character by character, so `10.xml` is before `2.xml`, and capitals come first. Added files go after those that are there, even if one has the same name. Each is read in its own format, and a test's name in two files is shared.
- **A file that's damaged, isn't UTF-8 or gives no result** is listed as not understood, by its name, and the verdict counts it among the "lines or files" that weren't. That includes a pasted one that's left blank, unless it's all that the run has. A pasted file is called "Pasted text".
- **The report lists what wasn't understood, and what was set aside,** as the page does. Those from files that gave no result come first, and otherwise the release's are before the candidate's. Each list stops at 20, and says how many more there are.
- **A rerun's result is another attempt** at the test with that whole name, or else one more test. If the run so far, or the rerun, has the name more than once, its results are further namesakes. Removing a rerun's last file removes the rerun.
- **Two comparisons are of the same runs** if they have the same texts in the same files and reruns, in the same order. The names of runs and files don't count. A file that isn't UTF-8 goes by its bytes. What an earlier version saved opens as one file for each run, with its decisions and dismissals. A tolerated test is asked about again if its JUnit report has a further attempt with another kind of error, since that version never showed it. That version can't read the runs that this one saves, and says so.

## Attempts, and flaky tests

A test's attempts make one result. A skip isn't an attempt, so a test is skipped only if it never ran. One that both failed and passed, in any order, is flaky.

- **A test that's flaky in the candidate** is in the category Flaky, whatever it was before. It's never fixed, and it doesn't meet a block.
- **One that was flaky in the release** counts as having passed there, so failing every attempt now is a new failure. A guessed rename of it withholds approval until it's confirmed or rejected.
- **An error is known** if that test had the same kind in any of the release's attempts. A test that failed every attempt in both runs is an old failure if all its errors now are known, and is otherwise changed.
- **A flaky test whose errors are all known carries over,** as an old failure does. Neither does if its name is shared, if one of the candidate's failed attempts has no message, or if an error is known only from attempts that had none. They're then counted under those reasons. Any other flaky test needs a decision, as a reason of its own.
- **A test is grouped by its first error that isn't known,** or else by its first. Its group and the report show its other kinds, and say "failed 1 of 2 attempts" if it has several in the candidate. Its dialog has each attempt in both runs, with its file and message.
- **A group names each of those other kinds above its tests,** with how many of them have it. In a joined group, that includes any that are grouped by it. The commonest comes first, and ties go by the text that's shown, character by character. After five, it says how many more there are.
- **In the report, a joined group has only its first error as a title,** with "(and 1 more)". A group's note is shared too: the report gives its tests' notes as one, and typing in it gives each test all of them.
- **Tolerating covers the kinds of error that the test had then.** It lasts if some of them go. It doesn't hold while any other is there, even a known one, or while the category differs. If the test goes back to how it was, and you haven't decided it since, it holds again. A place in a group that was made by hand lasts just as long.

## How a run is read

- **A file is XML** if it starts with `<`, and has `<testsuite` or `<testcase` in it, or a first line that ends in `>` and can't be a list's failure. So `<Button /> renders ... ok` starts a list.
- **A file may be a table** if its first line has titles for a name and a status, or a status in one of its first two cells. Plain titles settle it, and any other file is a list.
- **Where a file could be either, it's a list if more of its lines fit only a list than fit only a table.** A row fits only a list if its first cell, or one after a comma and a space, is a list's line by itself, or if it would pass or skip what may be a list's failure. So `SKIP export | disabled` is a list and `a | passed` a table. **The limit** is that the minority is misread. A table of just `SKIP link | failed` is a list's skip, though not if it has commas with no spaces, and `pays FAILED | pending` among as many rows such as `a | passed` is a table's skip. That's also listed as not understood only if it's the first row.
- **A JUnit test's name** is its enclosing suites, outermost first, then its class name, then its own, joined by " > ". That leaves out an empty part, a part equal to the next, and a suite that's just the class name with a dash and digits after it. The `<testsuites>` around a report isn't a suite.
- **A JUnit test's status** is the worst that its tags, its `status` and its `result` give. An unknown word there is a skip.
- **`<flakyFailure>`, `<flakyError>`, `<rerunFailure>` and `<rerunError>`** are each a further failed attempt, read as a `<failure>` is, but without any `<system-out>` or `<system-err>` in it. They come after the test's own failure, or before its pass. One outside any test isn't understood.
- **A JUnit suite that crashed** is listed as not understood, with its name. That's a `<testsuite>` or `<testsuites>` whose `errors` or `failures` is above zero, when nothing inside it, at any depth, failed an attempt or is listed. No other count is checked.
- **A table's test** is named by its browser, platform, file, suite and class, in that order whatever the columns' order, and then its own name, joined by " > ". A title matches one of those five words once case, spaces, underscores, a leading "test" and a trailing "name" are set aside. Two columns that match one word both count, left first. An empty part, and a part equal to the next, are left out.
- **A table's browser and platform** are what its columns for those two words hold. A blank cell, or a run with no such column, has none, and that differs from any that's given. If either differs between a guessed rename's two tests, it withholds approval until it's confirmed or rejected, whatever their statuses. One that was also failing is counted only under that reason.
- **A table's message** is every column, in order, whose title contains message, error, exception, failure, reason or detail, in any case. The paste screen names the columns that it ignored. A cell with the separator in it needs quotes, unless it's a message in the last column.
- **A table's status** is in the first column titled status, result or outcome. If another of those gives a different one, or the row has cells beyond the titles and the last column isn't a message, it's read and also listed as not understood. Blank cells there count only in a failure's row.
- **In a list, an indented `ok` or `not ok` result** is inside the next such result that's indented less. Its name is that result's whole name, " > ", and its own. If none follows, it keeps its name. The enclosing line is a result too, and other kinds of line keep their names.
- **An `ok` or `not ok` result is a skip** if it has `# SKIP`, `# skipped`, `# skipping` or `# TODO`, in any case. The hash needs a space before it, and one after it unless the word is in capitals. So `\# TODO`, `C# todo` and `#skip()` are part of a name.
- **In a list, an indented block** from `---` to `...` belongs to the result above it, whatever its status. Its `duration_ms`, `location` and `stack` entries are no part of the kind of error, and its other entries are. A failing test's dialog shows them all.
- **A block's `error` entry, or else its `message` entry,** leads its group's title, on the page and in the report, without its key, enclosing quotes or `|-`. The other compared entries follow after " · ", with any text from outside the block, and are quieter on the page. Only the leading text counts toward a suggested join, though all of it makes the kind of error. An entry with no text doesn't lead, and an escape inside quotes is shown as it's written.
- **In a list, a failure that's indented under a passing or skipped test** is a result of its own. Under a failing test, a line such as `b ... FAILED` is part of the message, unless it starts as a test does, with `FAIL` or `not ok`. If that part isn't compared, being in a traceback or beside pytest's `E` lines, it's also listed as not understood.
- **Under a failure, an indented line that starts with OK, SUCCESS, PENDING, DISABLED, BLOCKED, IGNORED or UNTESTED** is part of the message, which ends at the next test. A lowercase `ok` line is a test, and so is `[OK] b`.
- **These aren't understood either:** a line that looks like a pass or a skip but may have another status, such as `OK button closes: failed` or `pays SKIPPED (gateway not OK)`, and any text outside a JUnit report's tags.
- **A line that may say that its test failed never counts as a pass or a skip without being listed,** wherever it stands in its list. That must always hold, apart from the limits at the top. The words for a failure are fail, failed, failure, error, broken, "not ok" and "not passed", in any case, and a cross. Such a line has one of them:
  - next to a colon, a dash, an arrow, three dots, a bar or a tab, as in `pays: failed - expected 200 OK`. The end of a name doesn't count, so `shows an error: ok` is a pass.
  - in capitals or in square brackets, as in `pays FAILED, status: ok`.
  - as its first word, or "failed" further on, where a message may follow, as in `Failed pays | expected 200 OK` or `pays failed: pending`. So `failed login is logged ... ok` and `error page loads: passed` are passes, but `failed login: shows a hint ... ok` is listed.
- **A failure has no message** if all that's compared of it is "Failed", "Failure", "Error" or "Test failed", in any case. That includes a block's one compared `error` or `message` entry, and the word with a colon after it, which is how a JUnit `type` alone is read. A test's `<system-out>` is never compared.

**A limit:** no failure is looked for in a comment, a block, a stack frame, a quoted cell or an ignored column. A name with ERROR in it, as in `logs ERROR lines ... ok`, makes a failure unless the status comes first.

## How long a block lasts

A test that's marked blocking blocks whenever the candidate fails any attempt at it, skips it, or has it under neither of its names, until it's decided again.

- **Tolerating a partly blocking group ends no block unless you're asked and agree.** That must always hold. Such a group says how many of its tests are blocking, and lists those first. Tolerated asks, saying how many blocks would end, and declining changes nothing. Nor does agreeing, if the group or its blocks have changed meanwhile, as in another tab. Any other decision takes one press.
- **If its test doesn't pass and no group shows the block,** as when a new test is skipped or deleted, it's listed under **Still blocking** and in the report, with its note and whether it's skipped or missing. It can be lifted there, and Undo puts it back. A test in neither run isn't a result, so it's in no category.
- **While its test passes,** a block is shown nowhere, and can't be lifted. It blocks again, with its note, if a later candidate fails, skips or drops that test.
- **Its names** are the two that it had when it was marked, even if that rename was only a guess. Rejecting the rename makes them two tests, each with a block. A later guess doesn't give it another name until that's confirmed.
- **Deciding again** ends the block under both names, unless another test on the desk has the other one.
- **A namesake goes by its number** in the candidate, as in `a (#2)`. If that one fails where its group doesn't show the block, it's listed too.
- **A block that an earlier version saved** may be listed although its test was decided again, or passes under its other name. Lift it if so. One of the oldest can also be listed as missing because its test's name is now read differently, as with a table's browser. That test is then no longer blocking, so mark it again.

**A limit:** if namesakes change places, or one goes, a passing one may take the blocking one's number. The block then counts as met. A group may also show the block on another namesake, and deciding about that one ends it.

## Tests that share a name

A name is shared if either run has it more than once. For a renamed test, either of its names counts. Each namesake is a result of its own, and a failure is paired with a pass of its own name only if there's no other partner for either. Renamed namesakes are guessed in order, whatever their statuses. The runs can't say which is which, so the tester must.

- An old failure with a shared name withholds approval until it's decided. That's a reason of its own in the verdict and the report, and its group says why. One that also has no message is counted only under that reason.
- When either run's texts, files or reruns change, a tolerated decision carries over only if the name wasn't shared when it was made, and isn't now. Otherwise it holds for just the runs that it was made for. So a reload loses none, and nor does renaming a run or a file, or comparing the same runs again, even after others. But a test keeps only its latest decision and note, so deciding it for those others ends the earlier one.
- A confirmed rename carries over just as a tolerated decision does. Otherwise it's a guess again, or its two tests are unpaired.

**A limit:** where nothing that the page reads tells namesakes apart, one that's replaced by another can still look fixed.

## Masking, and its limits

Masking is a guess from a detail's shape. The **Masks** tab shows what it hid in your runs. It can hide a real difference, such as a wrong date, and a detail that it misses makes an old failure Changed.

- **Timestamps** are masked whole, as in `2027-01-07 09:15`, `2027-01-07T09:15Z`, `07.01.2027 09:15:00` and `Fri Dec 18 09:15:02 UTC 2026`. A time without seconds needs a date before it, and a date with dots needs a time after it. Days and months are known only by their three-letter English names, so `Jan 8, 2027` is masked and `January 8, 2027` isn't. A zone's name has to be UTC or GMT, though the last form takes other common ones too.
- **Ids** are UUIDs, hashes, long `0x` numbers, and numbers of four or more digits after `#`, `_` or `id=`. So are those after "id", "id:" or "pid" with a space on each side, as in `worker pid 4821`, but not in `pid 4821 exited`, `(pid 4821)` or `pid: 4821`. A number whose preceding word is err, error, errno or code, in any case, isn't one. That includes `errorCode_1045`, and eight hex digits, as in `exit code C0000005`. A code after any other word, as in `status #1045`, is still hidden. A change in that is missed unless you switch the mask off.
- **Stack traces** of two shapes are left out, whichever masks are on: Python's tracebacks, and lines such as `at load (shop.js:4:7)`, even if they end in " {". A message that's only a stack counts as no message. Stacks of other shapes, such as Go's, Ruby's and a traceback on one line, are compared as text. A sentence that has just a frame's shape, as `at startup (db:5432)` does, is left out too.
- **Of pytest's output,** only the lines marked `E` are compared. It's known by a `def`, a `>` line or a `.py:` beside them. A message on the test's own line, a JUnit attribute, another tag and another cell are still compared.

## Where the brief is silent

The owner has accepted these choices.

- **What else withholds approval?** Besides an undecided new failure: an undecided changed failure, an undecided flaky test that doesn't carry over, an undecided test that ran before and is now skipped or missing, an unconfirmed rename of a test that was failing or flaky or whose browser or platform differs, a line or a file that wasn't understood and hasn't been dismissed, a saved review or runs that can't be read, or a candidate in which nothing ran. An old failure doesn't, unless it's marked blocking, or is undecided and has a shared name, or no message in one run or both, since nobody can then tell whether it's the same failure. Any other guessed rename is taken on trust.
- **What's a different kind of error?** Any difference that's left once stack traces, spacing and masked details are taken out. So "got 404" and "got 500" differ, unless you mask all numbers.
- **How long does a decision last?** It's kept for each test, and tolerating ends at Next release. A test that joins a tolerated group is undecided. So is a tolerated one while it has another kind of error or another category, or one whose name is shared when a run changes. Only two runs are ever compared, so a test that one candidate adds and the next drops leaves no trace, unless it was marked blocking.
- **How long does a dismissal last?** It holds just for the runs that it was made for. So a reload keeps it, as does renaming a run or a file, or comparing the same runs again, until Next release. The oldest don't record their runs, and have lapsed.
- **Which name is a renamed test's decision for?** Blocking is for both of the names that it had when it was marked. Tolerating a failure is for the name that failed, so a later failure under the former name is undecided. Tolerating a skip is for that pair of names.
- **What about decisions that an earlier version of the page saved?** Blocking ones are kept, under the names that their tests had then. A tolerated one is kept if it covers a test on the desk when this version first opens, unless it was made for other runs and may be a copy from a renamed test. The oldest don't record their runs, so those lapse if the name is shared.

## The rules, and how they're checked

The rules in these tables are proved, in site/src/, for any text, any two lists of results and any decisions. None rests on a check at run time. Three gaps apply to them all:

- **Each step is proved by itself.** That the page hands each step's answer to the next, and then shows and saves it, is only tested. So is that it never panics.
- **A failure that's misread escapes the later rules.** Choosing a file's format, reading a table, and reading a line's name, status and message are only tested.
- **"The same kind of error" is whatever the masks make of two messages.** Masking, leaving out stacks, and finding error names such as TypeError are only tested.

Namesakes are tests that share a name, and are told apart by number, as in `a (#2)`. A rule that follows a test into later runs follows that name and number, which another namesake may have taken. "The same runs" are those with the same SHA-256 of their texts, and working that out is only tested.

| Giving files | Where |
|-|-|
| Files that are given to a rerun, a blank text or a button that adds go there, or make a new rerun if theirs has gone. They take nothing out of the run but a blank pasted text. The field gives its files to a rerun whenever it shows one of that rerun's texts. That each drop on the page reaches the right part is only tested. | runs |
| Replacing a run, or removing a file or a rerun, never leaves the run named after a file that it then lacks. A name changes only if it's that of a file that's taken out, or if it's blank and the run is replaced. It's then blank, or the name of the one file that replaced the run. That the page takes files out in no other way is only tested. | runs |

| Reading | Where |
|-|-|
| In a file that's read as a list, a line that may be a failure is never dropped, unless it's in a `---` block. It's a failed result, a compared part of one's message, or listed as not understood. Telling which lines may be failures, and where a block ends, is only tested. | formats/plain_list |
| A JUnit report that isn't damaged has a result for each `<testcase>`. If it has a `<failure>` or an `<error>`, it gives at least one failed result or line that isn't understood. If it has a further attempt, such as `<rerunFailure>`, or a suite that counts a failure, it gives one of those or a flaky result. Each further attempt that's found in a test is a failed attempt at it. Finding the tags and which test each is in, reading a suite's counts and choosing which suites to list are only tested. | formats/junit |
| Each file that's read gives a result or something that isn't understood, and the run lists all of the latter. Each attempt from those files is in exactly one result, under its test's name. No two results have the same name and number. That every file is read, and keeps all that was found in it, is only tested. | formats/whole_run |
| A rerun's result adds its attempts to a test just if the run so far and the rerun each have that name once. Otherwise it's one more test. The other tests stay as they were. | rules/reruns |
| A result is flaky just when it has a failed attempt and a passed one, and skipped just when it has neither. | rules/results |

| Comparing | Where, in rules/ |
|-|-|
| Every result of either run is in exactly one category. | comparison |
| A name that's in both runs is paired with itself. It's never both vanished or renamed, and new. | comparison |
| Among namesakes that weren't renamed, a failure is paired with a pass only if neither has a partner of another status left. | partners |
| Two results whose names differ are paired only as a rename, and never once you've called them different tests. That a rename you confirmed does get paired is only tested, as is guessing renames. | pairs, partners |
| A test is fixed just when it failed, and now passes under the same name or a confirmed rename. So a missing, skipped or flaky test never is. | rows |
| A test is in Flaky just when it's flaky in the candidate. It's a new failure just when it failed every attempt, and didn't do that in the release. | rows |
| Your confirmation of a rename stands for the same runs. For others, it stands just if neither name is shared, then or now. A rejection always stands. For a confirmation that an earlier version saved, it's only proved that it lapses if a name is shared now. | confirmations |
| A test that fails every attempt in both runs is changed just when it has a kind of error that none of the release's attempts had. No choice of masks makes two errors alike if their error names differ. | comparison, failures |
| The error that a test goes by is its first that isn't known, or else its first. That its errors are in the order of its attempts is only tested. | comparison |
| A test's name counts as shared just when either run has it, or its former name, more than once. | rows |
| No two tests on the desk have their decisions filed in the same place. A name that isn't shared has the same place in any runs. | comparison, groups |
| After any splits and joins, each test that fails, is flaky or stopped running is in a group, and the groups hold no more tests than those. | groups |

| Deciding | Where, in rules/ |
|-|-|
| Nothing starts out decided. A decision reaches each test that it's made for, and changes no other test on the desk. A note changes no decision. | decisions |
| A test is tolerated only if you tolerated one of that name and category. That one had each of its kinds of error, or those very messages, or else stopped running in the same way. This holds after any series of decisions and moves to a next release, but leaves out what an earlier version saved. | decisions |
| Until Next release, a tolerated test stays so in later runs while all that holds. Its names have to be the same, and not shared then or now. | decisions |
| A test that's marked blocking shows as blocking in later runs, under either of its names, whenever it fails any attempt or stops running. That lasts until it's decided again. | decisions |
| Marking a test blocking puts a block on its name and number, and on no other but its former name. Lifting a block tolerates nothing, and changes no other decision. Which of its other names' blocks end when a test is decided again is only tested, as is finding a renamed test's two names in what an earlier version saved. | decisions |
| Tests of which some are blocking and some aren't are tolerated together only after a yes to a question. Filing a decision ends no block but those on the tests that it's for. What the question says, that the group hasn't changed since, and what the group shows, are only tested. | decisions, ../app |
| No line starts out dismissed. Dismissing lines covers just those, and just for the same runs. | dismissals |
| Taking over an earlier version's decisions tolerates nothing more, and changes no blocking. Which of them it keeps is only tested. | decisions |

| Moving on | Where |
|-|-|
| The next release starts with the candidate as the last release, with its name, files and reruns, so it has just the same results and attempts. The new candidate is blank. | runs, formats/whole_run |
| There's a review for the next release just when nothing under "What else withholds approval?" applies, and no new failure is undecided. Blocks don't count. So each test that has an error it didn't have before, or that stopped running, has a decision. That the page passes in the desk as it is when you agree, and says why it refuses, is only tested. | rules/review, rules/verdict |
| The page moves on only after a yes to a question. On the paste screen, only Compare changes the desk's runs, apart from discarding what can't be read. That the screen changes no decision, and that after Next release its Compare does nothing but move on, are only tested. | app, views/run_editor |
| The review that's made for the next release has the same masks. It has nothing tolerated, no group made by hand, no answer about a rename and no dismissal. | rules/review, rules/decisions |
| In that review, each name and number that had a block still has one. So has each test in the candidate that was shown as blocking. That notes are kept, that a block follows a confirmed rename, and that no other test gets one, are only tested. | rules/decisions |

| The verdict | Where, in rules/ |
|-|-|
| An undecided old failure, or a flaky test whose errors are all known, needs a decision just when its name is shared or a run has no message for one of its errors, whichever masks are on. Any other flaky test needs one too. An empty message counts as none, and so do "Failed", "Failure", "Error" and "Test failed". That they count so in a `---` block too, and that other messages don't, is only tested. | messages, rows, verdict |
| The release is blocked just when a test in a group is marked blocking, or the candidate fails any attempt at, skips or lacks a test that has a block. It's approved just when it isn't blocked, and nothing under "What else withholds approval?" applies. So an undecided new failure always prevents approval. | verdict, blocking |
| Once a test is marked blocking, later runs are blocked unless a test passes every attempt under its name, its former name or a confirmed rename. The former name counts even if it was only guessed, so that pass may be another test's. This is proved for a review with that one decision. | verdict |
| In an approved release, each failing or flaky test is tolerated, or had its errors before, with a message in both runs. Each test that stopped running is tolerated. A passing test that's guessed to have been renamed doesn't count as having stopped. | verdict |
| No rerun hides a failure. In an approved release, each failed attempt is accounted for in one of two ways. You tolerated a test of that name with that kind of error or that very message. Or the test had that kind in the last release, under the same name or a confirmed rename. This leaves out what an earlier version saved, and any line that was dismissed. | verdict |
| In an approved release, no guessed rename joins two browsers or two platforms, as read from a table's columns. | verdict |
| In an approved release, each failing or flaky test with a shared name was tolerated for the same runs. Tolerating a test carries over to other runs only if its name is shared in neither. | verdict, decisions |

The rest is only tested:

- the order of files, which one is removed, which file an attempt or a line is said to be from, and opening the runs that an earlier version saved
- putting a browser, platform, file, suite, class or enclosing result in a name, and leaving out a test's own duration
- which group a test is in, its title, its other kinds of error, the joins that are suggested, and the counts in the verdict's reasons
- counting the lines that haven't been dismissed
- noticing that the saved runs or review can't be read, and leaving them as they are
- whether a listed block is called skipped or missing, and its note
- the report, two tabs at once and undo

A plain model of files, reruns, categories and the verdict is compared with the rules on generated runs. Lists are drawn from lines that look like rows, titles or XML, and must read the same wherever each stands. Each way to say that a test failed is tried with each of some messages that could hide it. One test has the result lines of real runs of unittest, Rust's test harness and `go test`. The other lists, and all the JUnit reports and tables, are written by hand or generated.

test/many_tests.py drives the built page with two runs of 10,000 tests, as JUnit, as nested lists with blocks and as tables, and with 500 messages of 4 KB, 10,000 blocking tests that are deleted, and 10,000 crashed suites. Pasting, comparing or editing those takes up to about five seconds, and each other step well under one. test/many_files.py drops 10,000 tests as 500 files, which is about as quick as one, and reruns them all. It also makes several drops at once, and a group with 10,000 other kinds of error. test/next_release.py moves on from a candidate of 500 files, and with 10,000 blocked tests that were renamed, in about two seconds a step. test/huge_files.py gives it two JUnit reports of 57 MB, by each way that they can reach the field, and allows no step ten seconds. test/refused_storage.py opens the page in a browser that refuses it storage.

## The code

In site/src/, runs.stet holds a run's files and reruns, formats/ reads them and rules/ compares two runs. Neither has vars or views. saved.stet keeps the runs and the review, desk.stet derives the rest, and views/ draws it.

The page uses Stet's look, data_table, code_view, diff_view, undo, uploads, icons, dialog, toasts, tabs, tooltips, shortcuts and combobox. It leaves out:

- **sortable,** since files and reruns keep the order that they're given in, tests have no order within a group, and the group to join may be pages away.
- **menus,** since that group is picked from a list that needs a search.
- **tree_view and data_table for a run's files,** which are a short row each in a fixed order, under buttons for each rerun. Nothing there folds, sorts or filters.
- **uploads' list,** since no file is sent anywhere.
- **panes,** since the page scrolls as one, and the verdict needs only one width.
- **diff_view for a renamed test's name,** which is a few words in a row of a list. Those are marked with `diff.words`.
