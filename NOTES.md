# Notes

## Rules that must always hold
1. A frame that runs past the end of its file is reported, and never read, not even for its time.
2. Nothing is left out in silence. Every log that's in the folder when a run begins is read or
   reported, within the limits that README.md gives. Every frame is offered once to one sample, or
   isn't chosen, or is covered by a report, wherever a batch or a file ends.
3. The record times that the reader returns from one file never go backward.
4. No sample holds more than its size, and each holds the highest priorities among the chosen
   records that belong to it, and nothing else. Priorities favor recent records.
5. Moving a sample's landmark subtracts the same integer from every priority in it, so no two
   records change order, whether they were read before the move or after it.
6. Each sample is printed oldest first.
7. The reader can read none of my files outside the log folder, unless I keep them among the
   system's, and nothing is ever changed. It may read the system's programs and libraries, so long
   as README.md says so.
8. In a log that's otherwise sound and in order, one wrong time costs one frame at most, and a log
   with nothing wrong loses none.
9. The sample never depends on this machine's clock.
10. With the same logs, half-life and seed, `--vehicle`, `--from`, `--until` and `--per-vehicle` never
    change the reports of damage, the exit code, or which of two records has the higher priority. So
    every log is read to its end. And, exact ties aside, narrowing the choice never loses a row
    that's still chosen, and a vehicle's rows under `--per-vehicle` are just those that naming it
    alone gives.
11. A time and a vehicle in a report are those of the frame at that report's offset.
12. After a frame that's too short for a record, the file's next record is one that's confirmed, as
    README.md defines it.

## Other rules
The folder:
- Logs are read in the byte order of their names, and may overlap in time.
- Neither a log's name nor the folder's path has to be UTF-8.
- An entry with a log's name that's a link, a folder, a pipe or a device when its turn comes isn't
  read. It's reported as not a regular file, and gets no other line.
- Any other subfolder gets its "not read" line even if it's empty or hidden, and only that one if it
  has `.tlog.` in its name.
- The sandbox refuses a folder that's in /dev, /proc or /sys, or that's above your home folder. A
  path with a line break in it is reported as "Permission denied", but a link to that folder works.

Damage:
- A frame that runs past its file ends that file, since nothing marks where the next frame starts.
  The records before it still count, and so do the other files. A frame that a logger is partway
  through when its log is opened is reported in that way.
- A frame that's too short for a record, is dated after 9999, goes back in time or jumps ahead is
  stepped over, and its fault is the first of those that applies. A shared report gives the number
  of frames, and the first one's place and fault.
- If a log gets shorter while it's read, or a read fails, that's reported with no time or vehicle. A
  frame that can't then be read whole neither confirms a frame before it nor makes one jump ahead.
  Nor is a frame confirmed by ending where the shortened log now ends.
- The report that a log was replaced or cut short comes before that log's other reports. A log that
  couldn't be looked at when the folder was listed, but opens at its turn, gets that report too.

Options and output:
- Any part of a millisecond in the half-life is dropped.
- If `--size`, `--half-life` or `--seed` is given twice, the last value is used, and only it is checked.
- Leading zeros in a vehicle number are ignored, and `--size` may have a `+`. The `T` and `Z` in a
  time have to be capitals.
- `--until 1970-01-01` with no `--from` isn't a bad option, though it can choose nothing.
- The lines that say nothing was chosen come before the rows. `--per-vehicle` alone never causes one.
- If two records that are held tie for the last place when a higher one comes, either may go.
