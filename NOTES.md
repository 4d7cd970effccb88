# Notes

## Open questions
- **What should happen when a time in a file goes backward?** The spec only says that the reader
  never returns one. For now the frame counts as damage, and is reported and skipped. So if a
  vehicle's clock is set back, or jumps far ahead for one frame, the frames after that are skipped
  until their times catch up.
- **Should a time in the future be trusted?** For now it is, since the command never looks at the
  clock. A record that's wrongly dated years ahead is the newest, and stays in the sample.

## Rules that must always hold
1. A frame that runs past the end of its file is reported, and never read.
2. Every record reaches the sample exactly once, wherever a batch or a file ends. Whatever is
   skipped as damage is reported.
3. The record times that the reader returns from one file never go backward.
4. The sample never holds more records than its size, and it holds those with the highest
   priorities seen so far.
5. Moving the landmark subtracts the same integer from every priority, so no two records change
   order, whether they were read before the move or after it.
6. Recent records are favored, and the sample is printed oldest first.
7. The reader can read none of my files outside the log folder, and nothing is ever changed.
