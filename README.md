# pairrank

Ranks competition entries by showing a judge two at a time. Forty entries that are all there from the start take at most 161 choices, and no method can promise fewer than 160. It uses Ford and Johnson's merge insertion, allows no ties, shuffles the entries first, and tosses a coin for the sides of each pair.

## Running it

Build it, list the entries in a UTF-8 text file, and open that. Each line has a name, and may go on with `|` and a note.

    stet build
    printf 'The Lighthouse | A quiet ghost story\nSalt\nLow Tide | Told backwards\n' > tmp/stories.txt
    tmp/main tmp/stories.txt

| Key | While judging | In the ranking |
|-|-|-|
| ← → | Pick the entry on that side | |
| ↑ ↓ | Scroll long names and notes | Choose an entry, and see the answers that put it there |
| Tab | | Switch to those answers, to scroll them, and back |
| s | | Save the results |
| u or Backspace | Take back the last answer, as often as you like, even from an earlier sitting | The same |
| a | List every answer, to take one back | List the chosen entry's answers |
| w | List the entries, to withdraw or reinstate one | The same |
| q | Quit | Quit |

In either list, ↑ and ↓ choose, Enter makes the change, Esc goes back and `q` quits. Capitals do what the small letters do, and Ctrl-H what Backspace does.

It keeps three files beside the entries:

- `stories.txt.progress.json` is saved at every answer or other change. Open the entries again to carry on from the same pair, or remove this file to start over.
- `stories.txt.ranking.txt` is what `s` writes: the ranking, any withdrawn entries, and then every answer. The ranking screen says when this file is out of date.
- `stories.txt.lock` is empty, and keeps a second window off the same entries. There's no need to remove it. If you're told that another window is open, look for one that was suspended with Ctrl-Z.

Between sittings you can change notes, reorder lines, add late entries and correct names. For several judges, give each a copy of the entries file.

Entries that join a finished ranking are placed one at a time by halving it, which takes at most log2(m + 1) questions, rounded up, for one among m. Those that arrive partway through wait their turn for the same, unless the contest has only just begun. In simulated contests, forty entries took under 164 questions on average in every way of arriving that was tried, and about 161 when each joined a finished ranking.

## Putting a contest right

**To correct an answer,** take it back with `a`. Its pair comes back on its old sides, the other answers stand, and your new one goes last. If other answers would still settle that pair, you're shown a shortest chain of them instead, and one of those has to go first.

**To withdraw an entry,** use `w`. It's then in no pair and has no place, but its answers still count, and can't be taken back until it's reinstated. Reinstating it straight away puts everything back as it was, even where that costs more than halving or the gauge then waits at 1. So does reinstating several straight away, the newest first. Later on, it's placed by halving, as a late entry is. If you're adding entries too, either order costs about the same.

Either change upsets merge insertion's pairings, so from then on the program asks about the two entries that look closest. These figures are for forty entries, from 1,000 simulated contests each. The gauge's error is averaged over every question from the change on.

| Answers before the change | One slip corrected: answers at the end | Gauge out by | At worst | One entry withdrawn: answers at the end | Gauge out by | At worst |
|-|-|-|-|-|-|-|
| 1 | 159.7 | 0.8 | 5 | 157.9 | 1.9 | 12 |
| 10 | 163.5 | 1.9 | 14 | 158.4 | 1.9 | 15 |
| 20 | 164.5 | 2.1 | 20 | 159.8 | 2.0 | 19 |
| 30 | 163.9 | 2.2 | 21 | 159.5 | 2.0 | 22 |
| 60 | 163.1 | 1.3 | 10 | 158.0 | 1.3 | 8 |
| 100 | 163.1 | 0.8 | 6 | 158.1 | 0.8 | 6 |
| 140 | 163.4 | 0.4 | 6 | 159.1 | 0.3 | 3 |
| All | 163.3 | 0.4 | 4 | 159.7 | Nothing is asked | |

After a change at 20 to 30 answers, the gauge starts several too high, and a contest's worst reading is typically out by 7 to 9.

An early correction or withdrawal costs a large contest more. With neither, 100 entries took 527 answers on average, and 200 took 1,249. These figures are from 200 simulated contests each.

| Entries | Answers before the change | One slip corrected: answers at the end | Gauge out by | At worst | One entry withdrawn: answers at the end | Gauge out by | At worst |
|-|-|-|-|-|-|-|-|
| 100 | 25 | 542 | 5 | 26 | 535 | 5 | 27 |
| 100 | 75 | 547 | 7 | 39 | 542 | 7 | 42 |
| 100 | 150 | 538 | 5 | 29 | 531 | 5 | 29 |
| 100 | 300 | 532 | 2 | 9 | 526 | 2 | 9 |
| 200 | 50 | 1,288 | 12 | 48 | 1,281 | 13 | 49 |
| 200 | 150 | 1,300 | 16 | 53 | 1,292 | 16 | 57 |
| 200 | 300 | 1,280 | 14 | 55 | 1,273 | 14 | 58 |
| 200 | 700 | 1,259 | 3 | 15 | 1,251 | 3 | 16 |

## Correcting a name

Correct the entry's line yourself, and then open the entries once with `--rename OLD NEW`. Give it several times for several names.

    tmp/main tmp/stories.txt --rename Slat Salt --rename Tide "Low Tide"

The entry keeps its answers, its turn and any withdrawal, and you're asked just what you would have been. That's saved before the first screen, so later sittings need no option, and `u` doesn't reverse it. Capitals don't matter in either name, and NEW is spelled as its line is. A change of capitals alone needs no rename, unless they're Turkish (see Limits).

It's refused, with exit code 1, if the progress has no OLD, if the entries file still has OLD, or if the entries file has no NEW. It's also refused if two entries would be called NEW, because the progress already has one or another rename gives it. If the program refuses to start, none of the renames is made. A missing value, or the same OLD twice, exits with 2.

If NEW is in the progress only because you once opened the entries with both lines, reinstate it if it's withdrawn, take back any answers about it, open them once with just OLD's line, and then rename it. To swap two names, go by way of a third, in separate sittings.

## Limits

- An entry that has been judged, or is withdrawn, has to keep its line. If it's removed, or its name is changed without `--rename`, the program refuses to start and names it. Any other counts as a new entry if its name is changed that way. To drop a withdrawn entry for good, if it hasn't been judged, reinstate it and then remove its line.
- An early correction or withdrawal costs a large contest more: about 20 answers among 100 entries and 50 among 200, at the worst point that was measured. For the newest answer, `u` is cheaper than `a`, since it upsets no pairing. Taking back the 75th answer about 100 entries and giving it again ended at 527 by `u` and 546 by `a`, and the 150th about 200 at 1,249 and 1,299.
- The gauge can wait at "about 1 to go" when late entries join the sort. With 17 added to 23 after 34 answers, it did so for more than three questions in 60 contests of 200, and for 10 at most.
- Names that only look alike, as when one has a no-break space or a soft hyphen, are two entries.
- Changing Turkish capitals, as from IŞIK to Işık, needs `--rename`.
- Entries are known by name alone, so changed notes bring no warning. To reuse a file for a new contest, remove its progress.
- Progress goes by the entries file's name. A file that's renamed, moved or opened through a link starts a new contest, and the old progress stays under the old name.
- New progress and results files get the usual permissions, even if the entries file is private. The lock is its maker's alone, so another user of the same folder has to remove it to carry on.
- A save that was reported as failed isn't rolled back. If the disk failed only after taking the write, that change is there at the next sitting. The exception is a rename, for which the old progress is put back. If the disk won't take that either, the refusal says that the progress may have the new names.
- After a correction or a withdrawal, the time for a key grows with the square of the entries. It measured 6 ms for 600, and a quarter of a second for 5,000.
- Earlier releases can't open progress once this one has saved it.
- Only LF, CR LF and CR end a line.
- A file that holds a zero byte, as UTF-16 usually does, is refused as not UTF-8 text.
- Progress from the first release opens with every answer. Late entries that it had already drawn keep its cost and its gauge, unless they joined a finished ranking of three or more and none has been judged yet. If its entries had changed, an undo may show a pair the other way round.

## How far to trust the gauge

These figures come from 1,000 or more simulated contests for each row, and aren't guarantees. They're for contests with no correction or withdrawal.

With no late entries, the gauge counts down from the number of questions that no method can promise to beat. So it's out by as much as your own total differs from that, and if you need more, it waits at "about 1 to go" until the end.

| Entries | The gauge expects | Nine contests in ten took | The widest seen |
|-|-|-|-|
| 20 | 62 | 60 to 62 | 57 to 62 |
| 40 | 160 | 158 to 161 | 154 to 161 |
| 100 | 525 | 523 to 530 | 519 to 533 |
| 200 | 1,246 | 1,244 to 1,254 | 1,239 to 1,258 |

For late entries it counts what halving takes on average, and corrects itself as they're placed. When they join a finished ranking, it's never out by more than the number that joined, and doesn't stick at "about 1 to go". These are the questions from when they arrive.

| Late entries | The gauge expects | Nine contests in ten took | The widest seen | Most that the gauge was out |
|-|-|-|-|-|
| 1 added to a finished 39 | 5 | 5 to 6 | 5 to 6 | 1 |
| 5 added to a finished 35 | 27 | 25 to 28 | 25 to 30 | 3 |
| 15 added to a finished 25 | 76 | 74 to 78 | 72 to 81 | 5 |
| 37 added to a finished 63 | 237 | 233 to 242 | 227 to 247 | 10 |
| 5 added to 35 after 60 answers | 100 | 97 to 103 | 95 to 105 | 5 |

## What's proved

The questions and the ranking:

- No pair is asked about if a chain of standing answers already leads from one to the other, even through a withdrawn entry.
- A withdrawn entry is never in a pair or in the ranking, and withdrawing from a finished ranking asks nothing.
- The final ranking has every other entry once and agrees with every standing answer. It's also the only order that does, so none of it is a guess or rests on an answer that was taken back.
- Whatever you pick, late entries take no more questions than halving would for each in turn, among those not withdrawn. This counts from when the others are ranked, and any pair that an undo or a correction brought back is answered. Which entries count as late is only tested, even for those added or reinstated to a finished ranking.
- The answers found for a place are all of those about its entry and no others, each with its own number, winner and opponent.

Making changes:

- A pick saves just one more answer, for the side that was picked, and an undo saves all but the last answer.
- A correction saves all but the chosen answer, in order. Withdrawing or reinstating saves the same answers, and changes whether that one entry is withdrawn.
- Withdrawing an entry and reinstating it at once gives back just the contest that you had, so no later pair, side or gauge can differ.
- An undo or a correction is refused if its answer is about a withdrawn entry. Otherwise only a correction is ever refused, and it comes with a true chain of other answers. That no chain is shorter is only tested. A withdrawal is refused just when one entry remains.
- If a save succeeds, the change is durably in this contest's progress file, and takes effect. If the save fails, or the progress was changed elsewhere, the answers in this sitting stay as they were, with a notice that the change wasn't saved.
- A pick records its side, and an undo or a correction shows the pair of the answer that it took back, on the sides that were recorded.

Coming back:

- If the entries and their notes are unchanged, in any order of lines, and nothing is renamed, progress that the program saved is always accepted once it has been read. It brings back the same answers, the same withdrawn entries, and the same pair on the same sides.
- Whatever has changed in the entries, progress is either refused, or every saved answer is kept, in order, with its side and between entries of the same names, apart from any renames.
- If progress is accepted, just the entries that it had withdrawn are still withdrawn, under any new names, whatever was done to their lines.
- A pair that an undo or a correction brought back is shown again, on the same sides, if both of its entries are still listed, neither is withdrawn, and the saved answers leave it open. That a change of entries leaves it open is only tested.
- A contest starts afresh only if its progress file is missing, and then from a random seed. No progress is saved unless that file was missing or was read and accepted.

Renaming:

- Renames are made only if each OLD is in the progress and not in the entries file, each NEW is in the entries file and not in the progress, and no two give the same NEW.
- Renames that meet those conditions are always accepted, if the program saved the progress and no entry was added or removed. The entries then keep their turns and withdrawals, the answers keep their numbers and sides, and the pair or the ranking is the same. That the later questions are the same too is only tested.
- Both of those rules rely on finding which names are in the progress, and that's only tested.
- A rename is durably saved before the first screen. Nothing is saved if any rename is refused, or if the progress can't be used even with the new names.

Files:

- No text with a zero byte is read as entries.
- The program writes nothing but its lock, the progress and the results.
- Progress and results are written only after a check that no link makes them the entries file. The results are also checked against the progress and the lock.
- The results are made from the ranking and the answers as they stand. What the file then says is only tested.

### Where the proofs stop

- They end at the calls that the keys make and at the values that the screen is drawn from. Which key makes which call, and what's drawn, are only tested.
- They rely on the disk giving back what was durably written, and on no other program changing the files meanwhile. Each save of the progress during a sitting does look for such a change first, but would miss one in the instant before it writes.
- "Every entry" means every one that was read from the file. Reading them is only tested.
- They're about calls that return, so they don't rule out a crash or a hang.

## What's only tested

- The number of questions: every order of up to 8 entries, and samples of 9 to 90 and of 200, and the average for 40 that arrive in many ways.
- That progress from the first release comes back to the same pair, with the right sides for its undos, and that a contest whose entries never change is asked what that release asked.
- That a contest which uses neither list has the questions and the gauge of the release before them, and that its progress opens at the same pair.
- The cost and the gauge after a correction or a withdrawal. The tests sample the bounds of 166, 163 and 6, and the figures above were measured by hand.
- That reinstating and adding cost about the same in either order, with as good a gauge.
- Renaming while entries are added, reading `--rename` from the command line, and the notice that follows.
- That the progress is unchanged when there's no terminal, and is put back when a rename's save fails.
- What the two lists hold, the chains shown for a place, and when the results are called out of date.
- That the draw and the sides are fair, for late entries too.
- The gauge's count and its bar. That includes its bound after late entries, and that for those that arrive partway through it's no worse than the first release's. Of the tables above, the tests sample the rows for 40 entries with no late ones or a finished ranking, and the figures themselves were measured by hand.
- Returning to the same pair after a quit, a kill, a power cut or a failing disk, and after changes to notes or capitals.
- That the three files' names differ from the entries file's and from each other, that the lock keeps other windows out, and that a window never saves over progress that was changed elsewhere.
- Reading the entries, which names count as the same, drawing the screens and leaving soft hyphens out of them, what each key does, which answers are marked as fixing a place, the wording of the results file, and that the screen agrees with it.

## What's checked as it runs

The entries file is refused if a name is missing or repeated. Saved answers are checked as they're loaded, and refused if they repeat or contradict each other, or name an entry that has gone. Progress is refused if a withdrawn entry has gone, or every entry that's left is withdrawn.
