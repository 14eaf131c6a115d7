# Reviews

## 2027-01-06, at 23817e0

One bug, which costs questions and misleads the gauge. I saw no lost answer, wrong ranking or panic.

### What I tried
All of it was with the built program, on a terminal.

- 220 random contests of 2 to about 40 entries, beside a model. They mixed picks, undos, corrections, withdrawals, reinstatements, renames and kills with lines that were added, removed and reordered. I checked the pairs, the sides, the ranking, the saved answers, the halving bound and the gauge's sticking.
- The cost and the gauge where withdrawing, reinstating and adding meet, in about 1,400 whole contests.
- Renames with dashes, spaces, accents, tabs and escape codes in the names, with a second window open, with no terminal, and with a failing disk. README.md's way round for a NEW that's already in the progress works.
- Progress that's cut short, empty, doubled, from a newer release, behind a link, or replaced during a sitting.
- Keys typed far ahead, very long names, terminals down to one cell, and 5,000 entries, where the slowest key took 1.6 s.

### Bug 1. Adding an entry after a reinstatement wastes answers, and the gauge sticks
**Input.** List E1 to E39 in that order in `e.txt`. To fix the draw, start `e.txt.progress.json` as `{"seed": 1, "order": ["E1", "E2", …, "E39"], "answers": []}`. In every pair, pick the entry Ei for which 17 × i mod 41 is lower.

1. Before any answer, withdraw E1.
2. Give 50 answers, reinstate E1, and quit.
3. Add a line for E40, reopen and finish.

**The right answer** is about 161 answers in all, with a gauge that's out by a few. SPEC.md and rule 3 ask for close to the fewest questions, and for roughly how many remain. The same contest takes 161 if E40 is added just before E1 is reinstated, and 162 if E1 is never withdrawn.

**What it did.** It said "about 110 to go" on reopening, and asked 127, for 177 in all. It read "about 1 to go" for the last 18 questions running.

Ordinary draws show it too. These had no prepared progress, and a random order of merit.

| Entries in the end | Steps | Contests | Answers on average | Most | Longest run of "about 1 to go" | Contests with a run over 3 |
|-|-|-|-|-|-|-|
| 40 | As above | 200 | 163.5 | 175 | 16 | 122 |
| 40 | As above, but add and then reinstate | 200 | 159.9 | 162 | 1 | 0 |
| 40 | Add after 50 answers, with no withdrawal | 200 | 160.3 | 165 | 6 | 12 |
| 100 | Reinstate and then add, after 140 answers | 40 | 534.7 | 544 | 20 | 35 |
| 100 | Add and then reinstate, after 140 answers | 40 | 526.8 | 532 | 1 | 0 |

Among forty it happens after 20 answers too, but not after 57.

### For the owner to decide
README.md allows both of these, but they could hurt.

- **A withdrawn entry comes back unannounced if its name is corrected without `--rename`, and it has no answers.** Of Rain, Slat and Tide, withdraw Slat, give one answer and quit. Change Slat's line to Salt, and open it with no option. Salt is in the next pair, with no notice, so a disqualified story could be ranked. The withdrawal has gone from the progress, and `--rename Slat Salt` is now refused. Should the program refuse to start, or say so, when a withdrawn entry's line has gone?
- **Without `--rename`, a refused start can change the progress.** Give two answers, add a line, and open it on a disk whose second sync fails. It exits with 1 and "can't save progress", but the progress now has the new entry. No answer is lost. Rule 9 in NOTES.md says that the progress is unchanged, and README.md that a failed save isn't rolled back. Is rule 9 meant only for a start with `--rename`?
