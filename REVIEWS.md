# Reviews

Bugs 1 to 3 have since been fixed, and the owner has decided every question below. README.md and NOTES.md say what holds now.

## 2027-01-06, at 23817e0

One bug, which costs questions and misleads the gauge. I saw no lost answer, wrong ranking or panic.

### What I tried
All of it was with the built program, on a terminal.

- 220 random contests of 2 to about 40 entries, beside a model. They mixed picks, undos, corrections, withdrawals, reinstatements, renames and kills with lines that were added, removed and reordered. I checked the pairs, the sides, the ranking, the saved answers, the halving bound and the gauge's sticking.
- The cost and the gauge where withdrawing, reinstating and adding meet, in about 1,400 whole contests.
- Renames with dashes, spaces, accents, tabs and escape codes in the names, with a second window open, with no terminal, and with a failing disk. README.md's way round for a NEW that's already in the progress works.
- Progress that's cut short, empty, doubled, from a newer release, behind a link, or replaced during a sitting.
- Keys typed far ahead, very long names, terminals down to one cell, and 5,000 entries, where the slowest key took 1.6 s.

### Bug 1. Adding an entry after a reinstatement wastes answers, and the gauge sticks
**Input.** List E1 to E39 in that order in `e.txt`. To fix the draw, start `e.txt.progress.json` as `{"seed": 1, "order": ["E1", "E2", …, "E39"], "answers": []}`. In every pair, pick the entry Ei for which 17 × i mod 41 is lower.

1. Before any answer, withdraw E1.
2. Give 50 answers, reinstate E1, and quit.
3. Add a line for E40, reopen and finish.

**The right answer** is about 161 answers in all, with a gauge that's out by a few. SPEC.md and rule 3 ask for close to the fewest questions, and for roughly how many remain. The same contest takes 161 if E40 is added just before E1 is reinstated, and 162 if E1 is never withdrawn.

**What it did.** It said "about 110 to go" on reopening, and asked 127, for 177 in all. It read "about 1 to go" for the last 18 questions running.

Ordinary draws show it too. These had no prepared progress, and a random order of merit.

| Entries in the end | Steps | Contests | Answers on average | Most | Longest run of "about 1 to go" | Contests with a run over 3 |
|-|-|-|-|-|-|-|
| 40 | As above | 200 | 163.5 | 175 | 16 | 122 |
| 40 | As above, but add and then reinstate | 200 | 159.9 | 162 | 1 | 0 |
| 40 | Add after 50 answers, with no withdrawal | 200 | 160.3 | 165 | 6 | 12 |
| 100 | Reinstate and then add, after 140 answers | 40 | 534.7 | 544 | 20 | 35 |
| 100 | Add and then reinstate, after 140 answers | 40 | 526.8 | 532 | 1 | 0 |

Among forty it happens after 20 answers too, but not after 57.

### For the owner to decide
README.md allows both of these, but they could hurt.

- **A withdrawn entry comes back unannounced if its name is corrected without `--rename`, and it has no answers.** Of Rain, Slat and Tide, withdraw Slat, give one answer and quit. Change Slat's line to Salt, and open it with no option. Salt is in the next pair, with no notice, so a disqualified story could be ranked. The withdrawal has gone from the progress, and `--rename Slat Salt` is now refused. Should the program refuse to start, or say so, when a withdrawn entry's line has gone?
- **Without `--rename`, a refused start can change the progress.** Give two answers, add a line, and open it on a disk whose second sync fails. It exits with 1 and "can't save progress", but the progress now has the new entry. No answer is lost. Rule 9 in NOTES.md says that the progress is unchanged, and README.md that a failed save isn't rolled back. Is rule 9 meant only for a start with `--rename`?

## 2027-01-06, a second look, at af7c4a0

Two more bugs, both small. I saw no lost answer, wrong ranking or panic. The code hasn't changed since bug 1 was found.

### What I tried
All of it was with the built program, on a terminal.

- The cost and the gauge in about 5,700 whole contests of 39 to 200 entries. They had long runs of undos, several corrections or withdrawals at once, unjudged lines removed, and late entries at the last moment for joining the sort.
- The draw and the sides in 2,000 fresh contests with late entries. No line or side was favored.
- Pasted text, modified arrows, keypad and function keys, signals, closing the terminal, and resizing while suspended.
- Tab between the panels, and refused corrections.
- Notes of 600 KB, and Japanese, Thai, Hindi, Hebrew and emoji in tmux.
- Odd and very long file names, a linked folder, a folder moved during a sitting, and the program's own three files as entries.

### Bug 2. Reinstating straight away doesn't put everything back, if the withdrawal left a finished ranking
The pair on the screen comes back, but later questions differ, and there are more of them.

**Input.** List the entries in order in `e.txt`, and fix the draw and pick as in bug 1. Then do either of these.

- **A.** With E1 to E40, finish the contest, which takes 161 answers. Withdraw E1, and reinstate it at once. Press `u` until 30 answers stand, and finish again.
- **B.** With E1 to E3, give one answer. Withdraw E3, reinstate it at once, and quit. Add E4 to E40, reopen and finish.

**The right answer** is 161 answers at the end, which is what each gives without the withdrawal. README.md says that reinstating straight away "puts everything back as it was", and so does rule 3.

**What it did.** Each ended with 167. In A, with 31 answered, it said "about 139 to go" in place of 129.

Other draws, with a random order of merit, show it too. A averaged 164.3 answers in 40 contests, against 159.6 for the same contests judged straight through. B averaged 163.2 in 200, against 159.7 with no withdrawal. Both reached 171, against 161. Undoing only the last 10, 20 or 60 answers in A costs less than one answer on average.

### Bug 3. Soft hyphens can cut the end off a line of a note, with no sign
Text that's copied from a web page or a PDF can have these (U+00AD).

**Input.** Make this file, and open it in tmux 3.3a, 80 columns wide. I tried no other terminal.

    printf 'Rain | A qui\302\255et ghost sto\302\255ry. Words: 12500\nSalt | A quiet ghost story. Words: 12500\n' > e.txt

**The right answer** is "Words: 12500" on both cards, since both notes say so.

**What it did.** Salt's card said "Words: 12500", and Rain's said "Words: 125", with nothing on the next row. It showed only where a line filled its card.

### For the owner to decide
- **One early correction or withdrawal costs a large contest much more than README.md's figures for forty suggest.** That's so even if `a` takes back the newest answer and the same answer is given again, as in the table. Among 100, withdrawing an unjudged entry after 40 answers ended at 534.2 on average, and removing its line instead at 520.2. Is that close enough to the fewest, or should README.md warn of it?

  | Entries | Newest answer taken back | Contests | Answers at the end, by `u` | By `a` | Most that the gauge was out, by `u` | By `a` |
  |-|-|-|-|-|-|-|
  | 40 | 30th | 200 | 159.6 | 163.9 | 4 | 19 |
  | 100 | 75th | 40 | 526.5 | 548.0 | 5 | 27 |
  | 200 | 150th | 20 | 1,249.9 | 1,301.0 | 10 | 57 |

- **The gauge can stick when late entries join the sort, with no withdrawal at all.** Give 34 answers about 23 entries, and add 17. In 60 of 200 contests it read "about 1 to go" for more than three questions running, and for 10 at most. NOTES.md rules that out only after a finished ranking, and README.md's tables have no row for this case. Should the rule cover it?
- **Two names that look the same can both be entered.** "Low Tide" with a space and "Low Tide" with a no-break space (U+00A0) are accepted, and shown against each other. So a story that was pasted in twice could be ranked twice. Should that be refused, as it is for a zero-width space?
- **Turkish capitals do matter, though README.md says that a change of capitals needs no rename.** Changing a judged "IŞIK" to "Işık" is refused as a missing entry. `--rename IŞIK Işık` works. Is that worth a line under Limits?
- **Backspace does nothing on a terminal that sends it as Ctrl-H** (the byte 8). `u` still works there. Should that byte undo too?
