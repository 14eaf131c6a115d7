# pairrank

Ranks competition entries by showing a judge two at a time. Forty entries that are all there from the start take at most 161 choices, and no method can promise fewer than 160. It uses Ford and Johnson's merge insertion, allows no ties, shuffles the entries first, and tosses a coin for the sides of each pair.

## Running it

Build it, list the entries in a UTF-8 text file, and open that. Each line has a name, and may go on with `|` and a note.

    stet build
    printf 'The Lighthouse | A quiet ghost story\nSalt\nLow Tide | Told backwards\n' > tmp/stories.txt
    tmp/main tmp/stories.txt

| Key | While judging | In the ranking |
|-|-|-|
| ← → | Pick the entry on that side | |
| ↑ ↓ | Scroll long names and notes | Choose an entry, and see the answers that put it there |
| Tab | | Switch to those answers, to scroll them, and back |
| s | | Save the results |
| u or Backspace | Take back the last answer, as often as you like | The same |
| q | Quit | Quit |

It keeps three files beside the entries:

- `stories.txt.progress.json` is saved at every answer. Open the entries again to carry on from the same pair, or remove this file to start over.
- `stories.txt.ranking.txt` is what `s` writes: the ranking, and then every answer.
- `stories.txt.lock` is empty, and keeps a second window off the same entries. There's no need to remove it. If you're told that another window is open, look for one that was suspended with Ctrl-Z.

Between sittings you can change notes, reorder lines and add late entries. An entry that has been judged has to stay. To correct its name, change it in the progress file too. For several judges, give each a copy of the entries file.

## How far to trust the gauge

The gauge counts down from the number of questions that no method can promise to beat. So it's out by as much as your own total differs from that, and if you need more, it waits at "about 1 to go" until the end. These totals come from 1,000 or more simulated contests for each row, and aren't guarantees.

| Entries | The gauge expects | Nine contests in ten took | The widest seen |
|-|-|-|-|
| 20 | 62 | 60 to 62 | 57 to 62 |
| 40 | 160 | 158 to 161 | 154 to 161 |
| 100 | 525 | 523 to 530 | 520 to 533 |
| 200 | 1,246 | 1,244 to 1,254 | 1,239 to 1,258 |
| 1 added to a finished 39 | 160 | 157 to 164 | 151 to 170 |
| 5 added to a finished 35 | 160 | 157 to 167 | 149 to 178 |
| 15 added to a finished 25 | 160 | 158 to 170 | 150 to 180 |

So after late entries, it's only a rough guide, and the more of them, the rougher. With 5 added to 35, about 26 questions are left, and it can be out by 18. Forty entries that were added and ranked one at a time took 170 questions on average, and up to 190.

## What's proved

The questions and the ranking:

- No pair is asked about if a chain of standing answers already leads from one to the other.
- The final ranking has every entry once and agrees with every standing answer. It's also the only order that does, so none of it is a guess or rests on an answer that was taken back.
- The answers found for a place are all of those about its entry and no others, each with its own number, winner and opponent.

Picking and undoing:

- A pick saves just one more answer, for the side that was picked, and an undo saves all but the last answer.
- If that save succeeds, the change is durably in this contest's progress file, and takes effect. If it fails or is refused, the answers in this sitting stay as they were, with a notice that it wasn't saved.
- Undoing a pick puts back the same pair on the same sides, if the entries haven't changed in between.

Coming back:

- Progress that the program saved is always accepted once it has been read, and brings back the same answers and the same pair on the same sides, if the entries and their notes are the same, in any order of lines.
- Whatever has changed in the entries, progress is either refused, or every saved answer is kept, in order and between entries of the same names.
- A contest starts afresh only if its progress file is missing, and then from a random seed. No progress is saved unless that file was missing or was read and accepted.

Files:

- The program writes nothing but its lock, the progress and the results.
- Progress and results are written only after a check that no link makes them the entries file. The results are also checked against the progress and the lock.
- The results are made from the ranking and the answers as they stand. What the file then says is only tested.

### Where the proofs stop

- They end at the calls that the keys make and at the values that the screen is drawn from. Which key makes which call, and what's drawn, are only tested.
- They rely on the disk giving back what was durably written, and on no other program changing the files meanwhile. Each pick and undo does look for such a change first, but would miss one in the instant before its save.
- "Every entry" means every one that was read from the file. Reading them is only tested.
- They're about calls that return, so they don't rule out a crash or a hang.

## What's only tested

- The number of questions: every order of up to 8 entries, and samples of 9 to 90 and of 200, and of 40 with late entries.
- That the draw and the sides are fair, for late entries too.
- The gauge's count and its bar. Of the table above, the tests sample the rows for 40 entries, and the figures themselves were measured by hand.
- Returning to the same pair after a quit, a kill, a power cut or a failing disk, and after changes to notes or capitals.
- That the three files' names differ from the entries file's and from each other, that the lock keeps other windows out, and that a window never saves over progress that was changed elsewhere.
- Reading the entries, which names count as the same, drawing the screens, what each key does, which answers are marked as fixing a place, the wording of the results file, and that the screen agrees with it.

## What's checked as it runs

The entries file is refused if a name is missing or repeated. Saved answers are checked as they're loaded, and refused if they repeat or contradict each other, or name an entry that has gone.
