# Reviews

## 2027-01-08, at f67a257

I drove the built page in Chromium. I tried lists, tables and JUnit reports that resemble one another, odd spaces and quotes, and the same file twice. I tried Next release with blocks, namesakes, renames and reruns, as well as undo, reloads, two tabs, full storage, a phone's width, and runs of 10,000 tests. I found no bug in Next release, no panic, and no proved rule that fails. I didn't try what an earlier version saved.

Below, a slash parts lines.

### Bugs, worst first

**1. A list is misread if its first line resembles another format, as when it has a status word between commas or after a bar. A failure can then count as a pass, with no warning.**

- **Input:** the release is `shows loading, success, and empty states ... ok`, and the candidate is `shows loading, success, and empty states ... FAILED`.
- **Right answer:** New failure 1, Not approved yet. README.md gives `name ... FAILED` as a list's line, and SPEC.md says that an undecided new failure blocks approval. The page does say this if `a ... ok` is put above both.
- **What it did:** "0 failed, 0 skipped, 1 passed", Passing 1, **Approved**, with nothing listed as not understood.

It's silent only when that line is the whole file, but that may be one file of many. Beside a file holding `PASS a`, and against the release `PASS a`, each of these new failures was Approved:

| The second file | Read as |
|-|-|
| `ERROR pays \| state not in (new, ok, done)` | a pass |
| `test_api.py::test_state FAILED - assert state in (new, ok, done)` | a pass |
| `pays FAILED \| pending` | a skip |

In a longer list, the first line is misread and the valid lines after it are listed as not understood, so the run can't be compared until its lines are moved. Each of these should give one result for each line:

| The list | What it did |
|-|-|
| `✓ shows loading, success, and error states` / `✓ a` | Line 2 isn't understood. |
| `SKIP export \| disabled` / `PASS a` / `FAIL b \| x` | Lines 2 and 3 aren't understood, and "No test ran in the candidate". |
| `PASS handles 404, error, and timeout` / `PASS a` | A new failure, named "PASS handles 404". Line 2 isn't understood. |
| `FAIL form shows id, name, status, and date` / `PASS b` | No results. Only line 2 is listed, and the failure appears nowhere. |
| `<Button /> renders ... ok` / `a ... ok` | No results, and neither line is understood. |

**2. A process id is masked in only some places.** This one is small, and errs toward asking.

- **Input:** the release is `FAIL a | pid 4821 exited`, and the candidate is `FAIL a | pid 4977 exited`.
- **Right answer:** Old failure 1, Approved. README.md says that a number of four or more digits after "pid" is an id. `worker pid 4821 died` is masked.
- **What it did:** Changed, Not approved yet. So did `worker (pid 4821) died` and `worker pid: 4821 died`.

### For the owner to decide

I saw each of these. They may be deliberate, but could hurt. All of the first list end in **Approved**.

- **Tolerating a group ends a block that the group doesn't show.** Block t8 in one candidate. In the next, t0 to t8 fail alike. The group shows six tests, all Undecided, and one press of Tolerated ends t8's block. Only the verdict had said that something was blocking.
- **Deleting a blocked test can meet its block.** With the release `PASS cart > pays by card`, block `FAIL cart > pays by cash | x`, which is guessed to be its rename. Then compare the candidate `PASS cart > pays by card`. The same goes for a namesake: with the release `PASS a`, block the failure in `FAIL a | x` / `PASS a`, and then compare `PASS a`.
- **Deleting a failing namesake can look like a fix.** `FAIL a | x` / `PASS a` against `PASS a` / `PASS a` is Fixed 1, even if the second pass is another test.
- **A passing test can vanish behind a guess.** `PASS cart > pays by card` against `PASS cart > pays by cash` needs no confirmation.
- **A run that was cut short isn't noticed if the lost tests are new.** The plan in `1..3` / `ok 1 - a` isn't checked. Nor is a JUnit suite's `tests="5" errors="3"`, if it shows one old failure and nothing else.
- **A new JUnit test with `status="timedOut"` is a skip,** and needs no decision.
- **`<failure type="failure" message="Failed"/>` counts as having a message,** so it carries over, though a bare "Failed" doesn't.
- **The masks hide some real differences.** `got paid=2000` and `got paid=9000` are masked as ids, and `got 2.3.0.0` and `got 9.9.9.9` as addresses. A line `at index(3)` or `at 10:42` is left out as a stack frame, whichever masks are on.
- **Two stray quotes in a table swallow the rows between them.** In `name,status,message` / `b,pass,"note` / `c,fail,boom` / `d,pass,5"`, c's failure is part of b's cell.

Two more don't lead to a wrong approval:

- **A block whose test passes is shown nowhere, so it can't be lifted.** It outlasts Next release, and blocks with its old note when a later candidate drops that test. This bears on README.md's open question.
- **An NUnit report, which the page doesn't read, can freeze it.** With 10,000 failures (12 MB), it took 49 seconds to find no results. With 1,000 failures it took 2, and a table of 11 MB took 6.

The first four limits that README.md lists as accepted behave as it says.
