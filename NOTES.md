# Notes

## Open question
- Should a link to a folder get a subfolder's "not read" line? The reader follows no link, so it
  doesn't know what one leads to. For now such a link is ignored, unless its name is a log's or has
  `.tlog.` in it.

## Rules that must always hold
1. A frame that runs past the end of its file is reported, and never read, not even for its time.
2. Every frame is offered once to one sample, or isn't chosen, or is covered by a report, wherever a
   batch or a file ends.
3. The record times that the reader returns from one file never go backward.
4. No sample holds more than its size, and each holds the highest priorities among the chosen
   records that belong to it, and nothing else.
5. Moving a sample's landmark subtracts the same integer from every priority in it, so no two
   records change order, whether they were read before the move or after it.
6. Recent records are favored, and each sample is printed oldest first.
7. The reader can read none of my files outside the log folder, unless I keep them among the
   system's, and nothing is ever changed. It may read the system's programs and libraries, so long
   as README.md says so.
8. In a log that's otherwise sound and in order, one wrong time costs one frame at most, and a log
   with nothing wrong loses none.
9. The sample never depends on this machine's clock.
10. With the same logs, half-life and seed, `--vehicle`, `--from`, `--until` and `--per-vehicle` never
    change which of two records has the higher priority. So, exact ties aside, narrowing the choice
    never loses a row that's still chosen, and a vehicle's rows under `--per-vehicle` are just those
    that naming it alone gives.
11. Those options change nothing about damage. Every log is read to its end, and the reports and the
    exit code are those of a run without them.
12. A time and a vehicle in a report are those of the frame at that report's offset.
13. After a frame that's too short for a record, the file's next record is one that's confirmed, as
    README.md defines it. That rule changes nothing in a log with no such frame.
14. Every log that's in the folder when a run begins is read or reported, within the limits that
    README.md gives.

## Other rules
- Files are read in the byte order of their names, and may overlap in time. Records with the same
  time are printed in the order that they were read.
- If two priorities tie for the last place in a sample, the record that's already held stays. If
  both are held when a higher one comes, either may go.
- A frame that runs past its file ends that file, since nothing marks where the next frame starts.
  The records before it still count, and so do the other files.
- A time that goes backward is damage, even when a vehicle's clock was set back. A time in the
  future is trusted, unless it jumps ahead as README.md defines it.
- A frame that's too short for a record, is dated after 9999, goes back in time or jumps ahead is
  stepped over, and its fault is the first of those that applies. Several in a row are one report,
  with their count and the first one's place and fault. It ends with the first one's time and
  vehicle, unless that one is too short for a record.
- The report of a frame that runs past its file gives no time or vehicle, even if those bytes are
  there, because of rule 1. Nor does the report that a file got shorter or that a read failed.
- If one of the two frames after a frame can't be read whole, because the file shrank or a read
  failed, that frame doesn't jump ahead. Nor can a frame be confirmed by one that can't be read whole,
  or by ending where a file that shrank now ends.
- A `.tlog` that's a link, a folder, a pipe or a device is reported, and isn't read. It gets no
  "not read" line as well.
- A subfolder gets its "not read" line even if it's empty or hidden, and only that one if it has
  `.tlog.` in its name.
- A log is read up to the size that it had when it was opened. So if a logger is partway through a
  frame, that frame is reported. A file that gets shorter than that while it's read is reported too.
- The report that a log was replaced or cut short comes before that log's other reports. A log that
  couldn't be looked at when the folder was listed, but opens at its turn, gets that report too. One
  that has become a link, a folder or a pipe is only reported as not a regular file.
- Neither a log's name nor the folder's path has to be UTF-8.
- The sandbox refuses a folder that's in /dev, /proc or /sys, or that's above your home folder. A
  path with a line break in it is reported as "Permission denied", but a link to that folder works.
- The limits on the half-life, which the spec doesn't give, keep priorities within 64 bits. Any part
  of a millisecond in it is dropped.
- If `--size`, `--half-life` or `--seed` is given twice, the last value is used, and only it is checked.
- Leading zeros in a vehicle number are ignored. `--size` may have a `+`, though `--vehicle` may not.
  The `T` and `Z` in a time have to be capitals.
- `--until 1970-01-01` with no `--from` isn't a bad option, though it can choose nothing.
- The lines that say nothing was chosen come before the rows. `--per-vehicle` alone never causes one.
