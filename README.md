# pairrank

Ranks competition entries by showing a judge two at a time. Forty entries that are all there from the start take at most 161 choices, and no method can promise fewer than 160. It uses Ford and Johnson's merge insertion, allows no ties, shuffles the entries first, and tosses a coin for the sides of each pair.

## Running it

Build it, list the entries in a UTF-8 text file, and open that. Each line has a name, and may go on with `|` and a note.

    stet build
    printf 'The Lighthouse | A quiet ghost story\nSalt\nLow Tide | Told backwards\n' > tmp/stories.txt
    tmp/main tmp/stories.txt

| Key | While judging | In the ranking |
|-|-|-|
| ← → | Pick the entry on that side | |
| ↑ ↓ | Scroll long notes | Choose an entry, and see the answers that put it there |
| Tab | | Switch to those answers, to scroll them, and back |
| s | | Save the results |
| u or Backspace | Take back the last answer, as often as you like | The same |
| q | Quit | Quit |

It keeps three files beside the entries:

- `stories.txt.progress.json` is saved at every answer. Open the entries again to carry on from the same pair, or remove this file to start over.
- `stories.txt.ranking.txt` is what `s` writes: the ranking, and then every answer.
- `stories.txt.lock` is empty, and keeps a second window off the same entries. It does no harm if it's left behind.

Between sittings you can change notes, reorder lines and add late entries. An entry that has been judged has to stay. To correct its name, change it in the progress file too. For several judges, give each a copy of the entries file.

## How far to trust the gauge

The gauge counts down from the number of questions that no method can promise to beat. So it's out by as much as your own total differs from that, and if you need more, it waits at "about 1 to go" until the end. These totals come from 1,000 or more simulated contests for each row, and aren't guarantees.

| Entries | The gauge expects | Nine contests in ten took | The widest seen |
|-|-|-|-|
| 20 | 62 | 60 to 62 | 57 to 62 |
| 40 | 160 | 158 to 161 | 154 to 161 |
| 100 | 525 | 523 to 530 | 520 to 533 |
| 200 | 1,246 | 1,244 to 1,254 | 1,239 to 1,258 |
| 1 added to a finished 39 | 160 | 157 to 164 | 151 to 170 |
| 5 added to a finished 35 | 160 | 157 to 167 | 149 to 178 |
| 15 added to a finished 25 | 160 | 158 to 170 | 150 to 180 |

So after late entries, it's only a rough guide. With 5 added to 35, about 26 questions are left, and it can be out by 18. Forty entries that were added and ranked one at a time took 170 questions on average, and up to 190.

## What's proved

- No pair is asked about if a chain of standing answers already leads from one to the other.
- The final ranking has every entry once and agrees with every standing answer. It's also the only order that does, so none of it is a guess or rests on an answer that was taken back.
- A pick adds just the answer for that side of the pair, and an undo removes just the last answer.
- A pick or an undo takes effect only after the new progress has been durably written.

## What's only tested

- The number of questions: every order of up to 8 entries, and samples of 9 to 17, 40 and 200. Also the gauge's estimate, and the fairness of the sides.
- That saved progress reads back the same, and returns to the same pair after a quit, a kill, a power cut or a failing disk.
- Reading the entries, drawing the screens, what each key does, the answers shown for a place, and the results file.

Saved answers are checked as they're loaded, and refused if they contradict each other.
