# Notes

## Open questions about the spec
None.

## Rules that must always hold
1. I'm never asked something that my standing answers already settle, directly or through a chain of them, even one through a withdrawn entry.
2. A withdrawn entry is never asked about or ranked. It stays out until I reinstate it, whatever I do to its line. The final ranking has every other entry once, in the only order that my standing answers allow.
3. I'm asked close to the fewest questions possible, whichever order I reinstate and add in. Entries added or reinstated to a finished ranking never cost me more than halving would for each in turn, among those not withdrawn.
4. Taking back an answer, by an undo or a correction, removes that answer alone, leaves no trace of it, and shows me its pair again, on the same sides, whatever has changed in the entries. Withdrawing or reinstating removes no answer.
5. However the program stops, I lose no answer or other change that it has accepted, and I come back to the same pair, including one that an undo or a correction brought back.
6. Late or not, no entry is favored by its place in the file, or by the side that it's shown on.
7. My entries file is never changed, and progress that can't be read is never overwritten.
8. A renamed entry keeps all its answers, with their numbers and sides. From then on, I'm asked just what I would have been asked under its old name.
9. If the program refuses to start, no answer is lost, no rename has been made, and the progress is unchanged. The exception is a disk that takes the start's save and then fails. Without `--rename`, the progress may then have the changed entries. With it, the old progress is put back, unless the disk has failed for good. That may leave the new names, and the refusal says so.
10. Reinstating an entry at once puts everything back, so no pair, side or gauge differs afterwards, in any sitting. So does reinstating several at once, the newest first. This outranks the other rules on cost, turns and the gauge. It's "at once" if withdrawing that entry was my last change. A withdrawal that was reversed at once doesn't count as a change, and nor does a rename. The entry also keeps its turn if other lines are added or removed meanwhile.

## Other rules
Turns:
- Adding, removing, withdrawing or reinstating entries can change which pair comes next, unless an undo or a correction brought that pair back. It then stays until it's answered, or until one of its entries is withdrawn or, having no standing answer, removed.
- Late entries are shuffled among themselves, and go after the others in the draw. A reinstated entry waits behind all the others.
- Entries that arrive partway through join the sort if it's unfinished, and has had either fewer than three answers for every two of its entries, or no more than the square root of ten times all the entries (20 answers for 40). Any that were waiting join with them, except one that merge insertion began without because it was withdrawn. Otherwise they wait until all before them are ranked.
- No entry that's added while no answer stands is late, and taking back every answer leaves none late.

The entries file:
- Blank lines are skipped, and no line is a comment. The first `|` ends the name.
- A file is refused if it has no entries, or two names that differ only in case or by zero-width spaces and byte-order marks. One entry goes straight to the ranking.
- The entries are read once, at the start of a sitting. One that's added during it isn't in that sitting's ranking or results.
- An entry with no standing answer that isn't withdrawn can be removed from the file. It's then forgotten, and is a new entry if its line comes back.

The screen:
- `u` stops at an answer about a withdrawn entry, and doesn't skip to an older one.
- `a` opens no list if there's no answer to show. In a list, `a`, `w`, `s`, `u` and Backspace do nothing.
- The notice of a rename spells OLD as I typed it, and stays until another takes its place or a list is opened.
- Every screen draws names, notes and the file's name as if their soft hyphens weren't there. The progress and the results keep them.
- The gauge shows at least 1 to go until the ranking is finished. When a finished ranking is reopened by late entries, a correction or a reinstatement, it never reads "about 1 to go" for more than three questions running.

Saving and exiting:
- If anything else changes the progress file during a sitting, such as an editor or a window that got past the lock, all changes are refused until the entries are opened again. If the file is removed, the next change saves it afresh.
- The program doesn't start if it can't write beside the entries file, or if a link makes the progress file the same file as the entries.
- The results file changes only when `s` is pressed, which replaces it without asking. If a link makes it the same file as the entries, the progress or the lock, the results aren't saved, and the screen says so.
- The results file is compared afresh each time that the ranking is drawn, so an edit from outside is noticed at the next key. One that's missing or can't be read isn't called out of date.
- The results give a withdrawn entry's name without its note.
- The exit code is 0 after `q`, 130 after Ctrl-C, 1 for a problem with a file, a rename or the terminal, and 2 for a wrong command line.
