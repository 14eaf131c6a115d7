# pairrank

Ranks competition entries by showing a judge two at a time. Forty entries take at most 161 choices, and no method can promise fewer than 160. It uses Ford and Johnson's merge insertion, allows no ties, shuffles the entries first, and tosses a coin for the sides of each pair.

## Running it

Build it, list the entries in a UTF-8 text file, and open that. Each line has a name, and may go on with `|` and a note.

    stet build
    printf 'The Lighthouse | A quiet ghost story\nSalt\nLow Tide | Told backwards\n' > tmp/stories.txt
    tmp/main tmp/stories.txt

| Key | While judging | In the ranking |
|-|-|-|
| ← → | Pick the entry on that side | |
| ↑ ↓ | Scroll long notes | Choose an entry, and see the answers that put it there |
| Tab | | Switch to those answers, to scroll them, and back |
| s | | Save the results |
| u or Backspace | Take back the last answer, as often as you like | The same |
| q | Quit | Quit |

It keeps three files beside the entries:

- `stories.txt.progress.json` is saved at every answer. Open the entries again to carry on from the same pair, or remove this file to start over.
- `stories.txt.ranking.txt` is what `s` writes: the ranking, and then every answer.
- `stories.txt.lock` is empty, and keeps a second window off the same entries. It does no harm if it's left behind.

Between sittings you can change notes, reorder lines and add late entries. An entry that has been judged has to stay. To correct its name, change it in the progress file too. For several judges, give each a copy of the entries file.

## What's proved

- No pair is asked about if a chain of standing answers already leads from one to the other.
- The final ranking has every entry once and agrees with every standing answer. It's also the only order that does, so none of it is a guess or rests on an answer that was taken back.
- A pick adds just the answer for that side of the pair, and an undo removes just the last answer.
- A pick or an undo takes effect only after the new progress has been durably written.

## What's only tested

- The number of questions: every order of up to 8 entries, and samples of 9 to 17, 40 and 200. Also the gauge's estimate, and the fairness of the sides.
- That saved progress reads back the same, and returns to the same pair after a quit, a kill, a power cut or a failing disk.
- Reading the entries, drawing the screens, what each key does, the answers shown for a place, and the results file.

Saved answers are checked as they're loaded, and refused if they contradict each other.
