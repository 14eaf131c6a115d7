# Notes

## Open questions about the spec
None.

## Rules that must always hold
1. I'm never asked something that my earlier answers already settle, directly or through a chain of them.
2. The final ranking has every entry once, and agrees with every answer that I haven't taken back.
3. I'm asked close to the fewest questions possible. Entries added to a finished ranking never cost me more than halving would for each in turn.
4. Taking back an answer removes that answer alone, leaves no trace of it, and shows me its pair again, on the same sides, whatever has changed in the entries.
5. However the program stops, I lose no answer that it has accepted, and I come back to the same pair, including one that an undo brought back.
6. Late or not, no entry is favored by its place in the file, or by the side that it's shown on.
7. My entries file is never changed, and progress that can't be read is never overwritten.

## Other rules
- Adding or removing entries can change which pair comes next, unless an undo brought that pair back. It then stays until it's answered, or until one of its entries, having no standing answer, is removed.
- Late entries are shuffled among themselves, and go after the others in the draw.
- Entries that arrive partway through join the sort if it's unfinished, and has had either fewer than three answers for every two of its entries, or no more than the square root of ten times all the entries (20 answers for 40). Any that were waiting join with them. Otherwise they wait until all before them are ranked, and are then placed by halving.
- No entry is late while no answer stands, even if that's because every answer was taken back.
- The entries are read once, at the start of a sitting. One that's added during it isn't in that sitting's ranking or results.
- Blank lines are skipped, and no line is a comment. The first `|` ends the name.
- A file is refused if it has no entries, a note with no name, or two names that differ only in case or by zero-width spaces and byte-order marks. One entry goes straight to the ranking.
- If a pick or an undo can't be saved, the screen says so and stays where it was.
- If anything else changes the progress file during a sitting, such as an editor or a window that got past the lock, picks and undos are refused until the entries are opened again. If the file is removed, the next one saves it afresh.
- The program doesn't start if it can't write beside the entries file, or if a link makes the progress file the same file as the entries.
- Answers from earlier sittings can be taken back too.
- The results file changes only when `s` is pressed, which replaces it without asking. An undo leaves it as it was. If a link makes it the same file as the entries, the progress or the lock, the results aren't saved, and the screen says so.
- The gauge shows at least 1 to go until the ranking is finished. When entries join a finished ranking, it never reads "about 1 to go" for more than three questions running.
- The exit code is 0 after `q`, 130 after Ctrl-C, 1 for a problem with a file or the terminal, and 2 for a wrong command line.
