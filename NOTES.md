# Notes

## Open questions
- **What should happen when a time in a file goes backward?** The spec only says that the reader
  never returns one. For now the frame counts as damage, and is reported and skipped. So if a
  vehicle's clock is set back, or jumps far ahead for one frame, the frames after that are skipped
  until their times catch up. One flipped bit in a log's first time can cost all the rest of that
  log, and the report then blames the good frames. The alternative is to skip a frame that's later
  than the next few, which needs the reader to look ahead.
- **Should a time in the future be trusted?** For now it is, since the command never looks at the
  clock. A record that's wrongly dated years ahead is the newest, and stays in the sample. The
  alternative is to report and skip it, but then the sample would depend on this machine's clock.
- **Is it all right that the reader can read the system's files?** The spec asks for only the log
  folder, but Stet's sandbox always allows the system's programs and libraries, which include all of
  /usr. For now, keep nothing private there. The alternative is to run the command in a
  container, or to give the reader a second sandbox of its own.

## Rules that must always hold
1. A frame that runs past the end of its file is reported, and never read.
2. Every record reaches the sample exactly once, wherever a batch or a file ends. Whatever is
   skipped as damage is reported.
3. The record times that the reader returns from one file never go backward.
4. The sample never holds more records than its size, and it holds those with the highest
   priorities seen so far.
5. Moving the landmark subtracts the same integer from every priority, so no two records change
   order, whether they were read before the move or after it.
6. Recent records are favored, and the sample is printed oldest first.
7. The reader can read none of my files outside the log folder, unless I keep them among the
   system's, and nothing is ever changed.

## Other rules
- Files are read in the byte order of their names, and may overlap in time. Records with the same
  time are printed in the order that they were read.
- If two priorities tie for the last place in the sample, the record that's already held stays. If
  both are held when a higher one comes, either may go.
- A frame that runs past its file ends that file, since nothing marks where the next frame starts.
  The records before it still count, and so do the other files.
- A frame that's too short for a record, is dated after 9999 or goes back in time is stepped over.
  Several in a row are one report, with their count and the first one's place and fault.
- A `.tlog` that's a link, a folder, a pipe or a device is reported, and isn't read. Files with
  other names are ignored, as are subfolders.
- A log is read up to the size that it had when it was opened. So if a logger is partway through a
  frame, that frame is reported. A file that gets shorter than that while it's read is reported too.
- Neither a log's name nor the folder's path has to be UTF-8.
- The sandbox refuses a folder that's in /dev, /proc or /sys, or that's above your home folder. A
  path with a line break in it is reported as "Permission denied", but a link to that folder works.
- The limits on the half-life, which the spec doesn't give, keep priorities within 64 bits. Any part
  of a millisecond in it is dropped.
