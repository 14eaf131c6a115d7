# Notes

## Open questions about the spec
- **Ties** are left to the builder. There are none: the judge always picks one of the two.
- **May the entries file change once judging has begun?** The spec doesn't say. Notes and the order of the lines may change, and entries may be added. An entry that has been judged can't be removed or renamed, because other entries' places may rest on its answers.

## Rules that must always hold
1. I'm never asked something that my earlier answers already settle, directly or through a chain of them.
2. The final ranking has every entry once, and agrees with every answer that I haven't taken back.
3. I'm asked close to the fewest questions possible.
4. Taking back an answer removes that answer alone, leaves no trace of it, and shows me its pair again.
5. However the program stops, I lose no answer that it has accepted, and I come back to the same pair.
6. No entry is favored by its place in the file, or by the side that it's shown on.
7. My entries file is never changed, and progress that can't be read is never overwritten.
