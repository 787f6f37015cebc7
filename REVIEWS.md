# Reviews

## 2027-01-08, at f67a257

I drove the built page in Chromium. I tried lists, tables and JUnit reports that resemble one another, odd spaces and quotes, and the same file twice. I tried Next release with blocks, namesakes, renames and reruns, as well as undo, reloads, two tabs, full storage, a phone's width, and runs of 10,000 tests. I found no bug in Next release, no panic, and no proved rule that fails. I didn't try what an earlier version saved.

Below, a slash parts lines.

### Bugs, worst first

**1. A list is misread if its first line resembles another format, as when it has a status word between commas or after a bar. A failure can then count as a pass, with no warning.**

- **Input:** the release is `shows loading, success, and empty states ... ok`, and the candidate is `shows loading, success, and empty states ... FAILED`.
- **Right answer:** New failure 1, Not approved yet. README.md gives `name ... FAILED` as a list's line, and SPEC.md says that an undecided new failure blocks approval. The page does say this if `a ... ok` is put above both.
- **What it did:** "0 failed, 0 skipped, 1 passed", Passing 1, **Approved**, with nothing listed as not understood.

It's silent only when that line is the whole file, but that may be one file of many. Beside a file holding `PASS a`, and against the release `PASS a`, each of these new failures was Approved:

| The second file | Read as |
|-|-|
| `ERROR pays \| state not in (new, ok, done)` | a pass |
| `test_api.py::test_state FAILED - assert state in (new, ok, done)` | a pass |
| `pays FAILED \| pending` | a skip |

In a longer list, the first line is misread and the valid lines after it are listed as not understood, so the run can't be compared until its lines are moved. Each of these should give one result for each line:

| The list | What it did |
|-|-|
| `✓ shows loading, success, and error states` / `✓ a` | Line 2 isn't understood. |
| `SKIP export \| disabled` / `PASS a` / `FAIL b \| x` | Lines 2 and 3 aren't understood, and "No test ran in the candidate". |
| `PASS handles 404, error, and timeout` / `PASS a` | A new failure, named "PASS handles 404". Line 2 isn't understood. |
| `FAIL form shows id, name, status, and date` / `PASS b` | No results. Only line 2 is listed, and the failure appears nowhere. |
| `<Button /> renders ... ok` / `a ... ok` | No results, and neither line is understood. |

**2. A process id is masked in only some places.** This one is small, and errs toward asking.

- **Input:** the release is `FAIL a | pid 4821 exited`, and the candidate is `FAIL a | pid 4977 exited`.
- **Right answer:** Old failure 1, Approved. README.md says that a number of four or more digits after "pid" is an id. `worker pid 4821 died` is masked.
- **What it did:** Changed, Not approved yet. So did `worker (pid 4821) died` and `worker pid: 4821 died`.

### For the owner to decide

I saw each of these. They may be deliberate, but could hurt. All of the first list end in **Approved**.

- **Tolerating a group ends a block that the group doesn't show.** Block t8 in one candidate. In the next, t0 to t8 fail alike. The group shows six tests, all Undecided, and one press of Tolerated ends t8's block. Only the verdict had said that something was blocking.
- **Deleting a blocked test can meet its block.** With the release `PASS cart > pays by card`, block `FAIL cart > pays by cash | x`, which is guessed to be its rename. Then compare the candidate `PASS cart > pays by card`. The same goes for a namesake: with the release `PASS a`, block the failure in `FAIL a | x` / `PASS a`, and then compare `PASS a`.
- **Deleting a failing namesake can look like a fix.** `FAIL a | x` / `PASS a` against `PASS a` / `PASS a` is Fixed 1, even if the second pass is another test.
- **A passing test can vanish behind a guess.** `PASS cart > pays by card` against `PASS cart > pays by cash` needs no confirmation.
- **A run that was cut short isn't noticed if the lost tests are new.** The plan in `1..3` / `ok 1 - a` isn't checked. Nor is a JUnit suite's `tests="5" errors="3"`, if it shows one old failure and nothing else.
- **A new JUnit test with `status="timedOut"` is a skip,** and needs no decision.
- **`<failure type="failure" message="Failed"/>` counts as having a message,** so it carries over, though a bare "Failed" doesn't.
- **The masks hide some real differences.** `got paid=2000` and `got paid=9000` are masked as ids, and `got 2.3.0.0` and `got 9.9.9.9` as addresses. A line `at index(3)` or `at 10:42` is left out as a stack frame, whichever masks are on.
- **Two stray quotes in a table swallow the rows between them.** In `name,status,message` / `b,pass,"note` / `c,fail,boom` / `d,pass,5"`, c's failure is part of b's cell.

Two more don't lead to a wrong approval:

- **A block whose test passes is shown nowhere, so it can't be lifted.** It outlasts Next release, and blocks with its old note when a later candidate drops that test. This bears on README.md's open question.
- **An NUnit report, which the page doesn't read, can freeze it.** With 10,000 failures (12 MB), it took 49 seconds to find no results. With 1,000 failures it took 2, and a table of 11 MB took 6.

The first four limits that README.md lists as accepted behave as it says.

## 2027-01-08, at bbd15eb

The code is as it was for the review above, so its bugs are still open. I drove the built page in Chromium, and looked elsewhere:

- **What earlier versions saved.** I built six of them, made decisions on a list, a JUnit report and a table in each, and opened those in this one. No run or block was lost, and nothing became Approved.
- **Input.** I tried failures' lines that have a second status word, some fifty pairs of messages against the masks, a real paste of cells with a picture, a dropped folder, and Ctrl+Z in the fields.
- **Working on the desk.** I tried splits, joins, notes, pairing by hand, the report, and going back to an earlier candidate. About 7,800 random presses, edits, undos and reloads gave no panic, and no reload changed the report.
- **Size.** I tried splitting a group of 10,000, 10,000 namesakes, messages of nearly 1 MB, and reports of 56 MB.

I saw no proved rule fail.

### Bugs, worst first

**1. A list's line that says "failed" is read as a pass or a skip if its message ends in a word such as OK. The release is then Approved, with no warning.** Unlike bug 1 above, this happens after the first line, among lines that are read correctly.

- **Input:** the release is `logs in: passed` / `pays by saved card: passed`. The candidate is `logs in: passed` / `pays by saved card: failed - expected 200 OK`.
- **Right answer:** Not approved yet, with a new failure or else a line that isn't understood. README.md says that "a line that looks like a pass or a skip but may have another status" isn't understood, and SPEC.md that an undecided new failure blocks approval. The page does withhold approval for `: failed`, `: failed - boom` and `: FAILED - expected 200 OK`.
- **What it did:** Passing 1, Renamed 1, **Approved**, with nothing listed as not understood.

Each of these, as the candidate's second line, was Approved too. For the last four, the release was just `logs in: passed`.

| The line | Counted as |
|-|-|
| `pays by saved card: error - response was not OK` | Renamed |
| `pays by saved card: failed \| status: ok` | Renamed |
| `Failed pays by saved card \| expected 200 OK` | Renamed |
| `refunds: failed - expected 200 OK` | Added |
| `refunds: failed (order still PENDING)` | Skipped |
| `OK button closes: failed (timeout)` | Added |
| `shows the SKIP button: failed - timeout` | Skipped |

**2. Two large reports freeze the page for nearly two minutes, though it can read them in seconds.**

- **Input:** a JUnit report of 2,000 passing tests, each with 500 lines in its `<system-out>` (56 MB). With runs on the desk, press New comparison, drop it on each run, and press Compare and Replace.
- **Right answer:** a few seconds. The same steps took under 6 in all when a.txt, holding `PASS a`, was dropped along with big.xml.
- **What it did:** 19 and 29 seconds for the drops, 38 for Compare to ask, and 20 for Replace. A report of 19 MB took 9 seconds a drop, or half a second along with a.txt.

The rest are small, and none leads to a wrong approval.

**3. A namesake's decision and note can be lost when the same runs are compared again.**

- **Input:** the release is `PASS a` / `PASS a`, and the candidate is `FAIL a | x` / `PASS a`. Tolerate it, with a note. Under Edit runs, add `PASS z` to the candidate, and tolerate it again, as the page asks. Then put the first candidate back.
- **Right answer:** Approved, with the note. README.md says that none is lost by "comparing the same runs again, even after others". That holds if nothing is decided in between.
- **What it did:** "1 new failure is undecided", Not approved yet, and no note.

**4. A date with its month in full isn't masked.**

- **Input:** the release is `FAIL a | due January 7, 2027`, and the candidate is `FAIL a | due January 8, 2027`.
- **Right answer:** Old failure 1, Approved, as with `Jan 7, 2027` and `May 7, 2027`. README.md says that timestamps are masked whole, and that English names of days and months are known.
- **What it did:** Changed 1, Not approved yet. In `January 8, 2027 10:20:00`, only the time is masked.

**5. On a phone, a long test name runs out of its group, and the page scrolls sideways.**

- **Input:** in a window 360 wide, the release is `PASS k`, and the candidate is `FAIL com.example.shop.CardPaymentServiceIntegrationTest.rejectsAPaymentWhenTheCardHasExpired | x`.
- **Right answer:** the name wraps, as names do under Renames. TICKET.md expects no sideways scrolling at that width, though its case has short names.
- **What it did:** the page was 653 wide.

### For the owner to decide

I saw each of these, and they may be deliberate. All of the first list end in **Approved**.

- **A tolerated test that's fixed and then breaks again isn't asked about.** With the release `PASS a`, tolerate `FAIL a | x`. Under Edit runs, compare `PASS a`, and then `FAIL a | x`. It's tolerated again, though README.md says that tolerating lapses if the category changes.
- **A cell that isn't an error counts as a message, so its failure carries over.** That's so for `N/A` or `-` under Error, a count under Errors, a test's description under Details, and a duration in the third column of a table with no titles. With no message, the page would have asked.
- **A table with no titles can have a second status that goes unseen.** With tabs between the cells, `a passed passed` / `b passed failed` is two passes.
- **A name with commas and no quotes can turn a row's failure into a pass.** Under `name,status,message`, the row `shows loading, success, and empty states,failed,boom` is a pass, and isn't listed.
- **A list's name loses a leading minus, and a time in brackets at its end.** So `FAIL 1 is refused | x` carries over from `FAIL -1 is refused | x`, and `FAIL waits (30 s) | x` from `FAIL waits (5 s) | x`, with no rename to confirm.
- **More real differences that the masks hide:** the colors `#111111` and `#999999`, the numbers `1.2345678e10` and `1.9999999e22`, `/tmp/x/config.json` and `/tmp/x/invoice.pdf`, and the ports in `localhost:27017` and `localhost:11211`.

These can mislead the tester, or whoever reads her report:

- **The report gives only the first error of a joined group.** Join `FAIL a | TimeoutError: no answer from the printer` with `FAIL b | DataLossError: orders deleted`, and tolerate them. Both are listed under the timeout, with "(and 1 more)". DataLossError is nowhere in the report.
- **A note spreads to tests that it wasn't written for.** Tolerate a with "a is retired". If b later fails alike and the group is tolerated, the report gives that reason for both. Where a group's tests have different notes, typing one character gives each test all of them.
- **Names with the same words in another order can be paired crosswise.** The release is `FAIL Cart > converts EUR to USD | x` / `PASS Cart > converts USD to EUR`, and the candidate is `FAIL Basket > converts USD to EUR | x` / `PASS Basket > converts EUR to USD`. The new failure is called an old one, though approval waits for its rename to be confirmed.
- **A block from one of the two oldest versions that I built can lose its test.** A table's `s > b` is now read as `Edge > s > b`. It's shown as an old failure that carries over, while the block is listed as missing and can only be lifted.
