# pairrank

pairrank helps you judge a competition. It shows you two entries at a time in the terminal, and you pick the better one. From your answers it builds a full ranking, with no ties, and it never asks anything that you've already settled.

Forty entries that are all there from the start take at most 161 answers, and no method can promise fewer than 160. The program shuffles the entries, tosses a coin for the sides of each pair, and chooses the pairs by Ford and Johnson's merge insertion.

## Judging a contest

First build the program, list your entries in a UTF-8 text file, and open that file. Each line has a name, and may go on with `|` and a note.

    stet build
    printf 'The Lighthouse | A quiet ghost story\nSalt\nLow Tide | Told backwards\n' > tmp/stories.txt
    tmp/main tmp/stories.txt

Two entries appear side by side. Press ← or → to pick the better one, and ↑ or ↓ to scroll long names and notes. A gauge shows roughly how many questions are left. If you slip, press `u` or Backspace to take back your last answer. You can do that as often as you like, even for the answers of an earlier sitting.

Press `q` to quit at any time. Every change is saved as you make it, so the last command above brings you back to the same pair. If a change can't be saved, the screen says so and stays where it was.

After the last question, the ranking appears. Choose an entry with ↑ and ↓ to see the answers that put it there. Tab moves to those answers, so that you can scroll them, and back again. Press `s` to save the results.

Capitals do what the small letters do, and Ctrl-H does what Backspace does. The program keeps three files beside your entries:

- `stories.txt.ranking.txt` is what `s` writes. It has the ranking, any withdrawn entries, and then every answer. The ranking screen says when it's out of date.
- `stories.txt.progress.json` has your progress. Remove it to start over. For several judges, give each a copy of the entries file.
- `stories.txt.lock` keeps a second window off the same entries, and there's no need to remove it. If you're told that another window is open, look for one that was suspended with Ctrl-Z.

## Putting a contest right

The keys `a` and `w` each open a list. There, ↑ and ↓ choose a row, Enter makes the change, Esc goes back and `q` quits.

**To correct an earlier answer,** press `a`. It lists every answer while you're judging, and the chosen entry's answers in the ranking. The pair that you take back returns on its old sides, the other answers stand, and your new one goes last. If other answers would still settle that pair, you're shown a shortest chain of them instead, and one of those has to go first.

**To withdraw an entry, or to reinstate it,** press `w`. A withdrawn entry is in no pair and has no place. Its answers still count, and can't be taken back until it's reinstated. Reinstating it at once puts everything back as it was, and later on it's placed as a late entry is. After a correction or a withdrawal, the program asks about the two entries that look closest, which usually costs a few more answers.

**To add late entries, change notes or reorder lines,** edit the file between sittings. Unless the contest has only just begun, a late entry waits until the others are ranked. It's then placed by halving the ranking, which takes at most log2(m + 1) questions, rounded up, among m entries.

**To correct a name,** change its line, and then open the entries once with `--rename OLD NEW`. Give the option several times for several names. This carries on from the example above:

    printf 'The Lighthouse | A quiet ghost story\nSea Salt\nLow Tide | Told backwards\n' > tmp/stories.txt
    tmp/main tmp/stories.txt --rename Salt "Sea Salt"

The entry keeps its answers, its turn and any withdrawal. The rename is saved before the first screen, and `u` doesn't reverse it. Capitals don't matter in either name, and NEW is spelled as its line is, so a change of capitals alone needs no rename.

OLD has to be in the progress and not in the entries file. NEW has to be in the entries file and not in the progress, and no two renames may give the same NEW. Otherwise the program says why, makes none of the renames and exits with 1. A missing value, or the same OLD twice, exits with 2.

## What's proved

- **The questions.** You're never asked about a withdrawn entry, or a pair that a chain of standing answers settles. Once the others are ranked and any pair that you took back is answered, late entries take no more questions than halving would for each in turn. Which entries count as late is only tested.
- **The ranking.** Apart from the withdrawn, it has every entry that was read from the file once, in the only order that agrees with your standing answers. Withdrawing from a finished ranking asks nothing. The answers found for a place are just those about its entry.
- **Changes.** A pick adds just one answer, for the side that you picked. An undo removes just the last answer, and a correction just the chosen one, and each shows its pair on the same sides. Withdrawing or reinstating changes no answer, and reinstating an entry at once gives back the very same contest.
- **Refusals.** An answer about a withdrawn entry can't be taken back. Otherwise an undo is never refused, and a correction is refused only with a true chain of other answers. A withdrawal is refused just when one entry remains.
- **Saving.** If its save succeeds, a change is durably in the progress file, and takes effect. If the save fails, or the progress was changed elsewhere, the sitting's answers stay as they were, with a notice.
- **Coming back.** If the entries and notes are unchanged, in any order of lines, and nothing is renamed, progress that the program saved is accepted once it has been read, and brings back the same contest at the same pair. Whatever has changed, progress is either refused or keeps every answer, side and withdrawal. A pair that you took back is shown again if it's still open, and neither entry has been removed or withdrawn.
- **Renaming.** Renames are made only if they all meet the conditions above, and are durably saved before the first screen. If the program saved the progress and no entry was added or removed, such renames are always accepted, and change nothing but the names. Finding which names are in the progress is only tested.
- **Files.** The program writes only its lock, the progress and the results. It first checks that no link makes the progress or the results the entries file, or makes the results the progress or the lock. It starts afresh only if the progress is missing, and never saves over progress that it couldn't read or accept at the start. It reads no text with a zero byte as entries.

The proofs end at the calls that the keys make, and at the values that the screen and the results are made from. They don't rule out a crash or a hang. They rely on the disk giving back what was durably written, and on no other program changing the files. Each save during a sitting looks for such a change to the progress, but would miss one in the instant before it writes.

## What's only tested

- The number of questions is tested for every order of up to 8 entries. It's sampled for 9 to 90 and for 200, and for forty with late entries, corrections, withdrawals and reinstatements.
- The gauge, and the fairness of the draw and the sides, are sampled too. [MEASUREMENTS.md](MEASUREMENTS.md) has the figures for the cost and the gauge. The tests sample its rows for forty entries with no late ones or a finished ranking, and allow forty an average of 166 answers after a correction and 163 after a withdrawal.
- Tests cover reading the entries and the command line, which names count as the same, what each key does, all that's drawn, and what the results file says. That includes that a chain is a shortest one, and when the results are out of date.
- Tests cover coming back after a quit, a kill, a power cut, a failing disk or a change to the entries, and the questions that follow a rename.
- Tests cover the three files' names, the lock, and that no window saves over another's changes. They check that the progress is unchanged if there's no terminal, and is put back if a rename's save fails.
- Tests hold the program to the first two releases. Their progress opens at the same pair, and a contest that uses nothing newer is asked the same questions. Limits has the exceptions for the first release's late entries.

Some rules are checked at every start. The entries file is refused if a name is missing or repeated. Progress is refused if its answers repeat or contradict each other, if a judged or withdrawn entry has gone, or if every entry that's left is withdrawn.

## Limits

- An entry that has been judged, or is withdrawn, has to keep its line. If it's removed, or its name is changed without `--rename`, the program refuses to start and names it. Any other counts as a new entry if its name is changed that way. To drop a withdrawn entry for good, if it hasn't been judged, reinstate it and then remove its line.
- An early correction or withdrawal costs a large contest more: about 20 answers among 100 entries and 50 among 200, at the worst point that was measured. For the newest answer, `u` is cheaper than `a`.
- The gauge can wait at "about 1 to go" for several questions when entries are added early in a contest, or when a reinstatement puts everything back.
- Names that only look alike, as when one has a no-break space or a soft hyphen, are two entries.
- `--rename` can't swap two names, so go by way of a third, in separate sittings. If NEW is in the progress only because you once opened the entries with both lines, reinstate it if it's withdrawn, take back any answers about it, open them once with just OLD's line, and then rename it.
- Changing Turkish capitals, as from IŞIK to Işık, needs `--rename`.
- Entries are known by name alone, so changed notes bring no warning. To reuse a file for a new contest, remove its progress.
- Progress goes by the entries file's name. A file that's renamed, moved or opened through a link starts a new contest, and the old progress stays under the old name.
- New progress and results files get the usual permissions, even if the entries file is private. The lock is its maker's alone, so another user of the same folder has to remove it to carry on.
- A save that was reported as failed isn't rolled back. If the disk failed only after taking the write, that change is there at the next sitting. The exception is a rename, for which the old progress is put back. If the disk won't take that either, the refusal says that the progress may have the new names.
- After a correction or a withdrawal, the time for a key grows with the square of the entries.
- Earlier releases can't open progress once this one has saved it.
- Only LF, CR LF and CR end a line.
- A file that holds a zero byte, as UTF-16 usually does, is refused as not UTF-8 text.
- Progress from the first release opens with every answer. Late entries that it had already drawn keep its cost and its gauge, unless they joined a finished ranking of three or more and none has been judged yet. If its entries had changed, an undo may show a pair the other way round.
