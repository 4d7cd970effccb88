# Reviews

## 2027-01-07, at 0934025
**I found no bug.** One sentence that README.md called proved said too much (the last gap below).

### What I tried
- Options at and past their limits, and odd numbers, half-lives and times.
- Folders with odd names, or reached through links and `..`. Output that's full, closed, slow, or
  sent into a log in the folder.
- Logs that are empty, torn, filled with zeros, copied, or inside a payload, and ones that grow,
  shrink or are replaced during a run.
- 480 new random folders against test/model.py's parser and sampler, and 20,000 short logs with
  ties and one wrong time, none of which lost more than one frame.
- 3,000 seeds on four records a half-life apart, which were drawn 216, 376, 787 and 1,621 times.
- Three million tied rows, a million vehicles, 60,000 `--vehicle` options, 100,000 files and the
  largest payloads, each in under 6 seconds. Only a log with 5 GiB of zeros was slow. Its answer
  was right, but took 115 seconds.

I didn't try a file that the user may not read.

### Gaps for the owner to decide
These could hurt a user, worst first. README.md or NOTES.md allows each of the first seven. "The
log" has 1,000 frames of 20 bytes, an hour apart from 2026-10-01.

1. **One wrong clock can take the whole sample, with no warning.** Add to testdata/fleet a log of 20
   records dated 2096. With `--seed 1`, all 20 rows are those, nothing is reported, and the exit code
   is 0. A wrong time in a log's last frame takes a row in the same way. Should a run say when its
   rows are years later than the rest?
2. **Two wrong times in a row lose the rest of a file.** Set bit 41 in the times of the log's 11th and
   12th frames. Both are kept, dated 2096, and the 988 good frames after them are reported as going
   back in time. With a wrong time in the last frame but one, the good last frame is blamed likewise.
   So the report names a good frame's time, and not the wrong one. A good first frame is blamed too,
   if the two after it are dated 1970.
3. **A clock that's reset loses the newest records.** Date the log's second half from 1970. Those 500
   frames are reported, and can't be sampled.
4. **A torn write loses the rest of a file, and prints a false payload.** Cut the last 4 bytes from
   the log's 501st frame, as if the logger lost power and then went on. That frame is printed with 4
   bytes of the next one, and the 499 after it are lost under one report of an overrun.
5. **A wrong length can hide a record, with no warning.** Change one frame's length from 18 to 38.
   The next frame becomes part of its payload, and the exit code is 0. The format has no checksum.
6. **A log named `B.TLOG` is ignored, with no warning,** if the folder also has an `a.tlog`. A logger
   that writes to a FAT card may well use such names.
7. **What's added to a log after it's opened is left out, with no warning.** A record of vehicle 2
   that's added during a run with `--vehicle 2` gives "no records chosen for vehicle 2".
8. **A copy of a log counts twice.** With the log under two names, `--half-life 1h --seed 1` gives 20
   rows that have only 11 different records. Nothing says whether copies should count.
9. **Another vehicle's log changes which rows a seed gives.** Run `--per-vehicle --size 5 --seed 2`
   on testdata/fleet, and again without van-17.tlog. All five of van 42's rows change. Each sample
   is a fair one, and a seed is only promised to repeat on the same logs. But README.md called it
   proved that "no other vehicle's record changes" a vehicle's sample. What's proved is that none
   pushes a record out of it. Should a van's rows stay the same as other vans' logs come and grow?

## 2027-01-07, at 5fb44a4
**I found no bug.** I looked where the review above didn't, and didn't check README.md's "What's
proved" again.

### What I tried
- Files and folders that may not be read. Each is reported, and the other logs are sampled.
- The program run from PATH, through a link, from an oddly named folder and from the log folder.
  Odd settings of HOME, TMPDIR, the time zone and the locale, and 40 runs at once.
- 40,000 reports and rows sent to slow pipes, sockets and terminals, blocking or not, and to one
  file. None was lost or out of order.
- Signals, a 15-second pause, and killing the reader's process. No reader was left running, and no
  partial sample was printed. The reader inherits none of the caller's open files.
- Memory with four million reports, 1.8 GB of ever larger payloads, and one row kept from each
  batch. It stayed at about 10 MB. No large input took over 11 seconds, including a million rows
  held while the times ran from 1970 to 9955.
- A printed time on every day from 1970 to 9999, 400 times pasted into `--from` and `--until`, and
  the same half-life in different units.
- 3,000 runs with no seed and `--per-vehicle --size 3`. The 20 possible samples of six records came
  as often as they should (chi-squared 14.4, with 19 degrees of freedom). The two vehicles' samples
  matched 318 times, where 322 were expected.
- CSV, UTF-16, gzip and erased flash under a log's name. Each is reported, and gives no false row.

### More gaps for the owner to decide
These are worst first, and "the log" is the one above. README.md or NOTES.md allows 10 and 12 to 15.

10. **One zeroed disk sector can make up a record that's in every sample.** Zero the log's 512 bytes
    from offset 4096. The damage is reported, but the 769 intact frames after it are lost, and some
    of their bytes are printed as a record dated 2562 from vehicle 1667391744, in a row of 20,145
    characters. It was drawn with each of 20 seeds. In testdata/fleet's van-17.tlog, each of the 14
    whole sectors lost the rest of the file when zeroed, but made up no record. Should a record
    that's found after a run of damage be trusted?
11. **A log that's rotated during a run is left out, with no warning.** While a long a.tlog is being
    read, rename van.tlog, which holds the log, to van-old.tlog, and create an empty van.tlog. With
    `--vehicle 17`, the run says "no records chosen for vehicle 17" and exits with 0, though all
    1,000 were in the folder throughout. The next run finds them.
12. **Gap 2 doesn't need two wrong times in a row.** Set bit 41 in the times of the log's 11th and
    13th frames. Both are kept, dated 2096, and 988 good frames are reported. The rest of the file is
    also lost if just the 11th has that bit, and the 12th or 13th is dated 1970, or the 12th is zeros.
13. **In a shared log, a van whose clock is a little slow can lose every record.** Have vans 17 and 42
    take turns, a frame a second, with 42's clock five seconds behind. All 500 of its frames are
    reported, and `--per-vehicle` has no sample for it, though its own times never go backward.
14. **Logs in subfolders, or named like `a.tlog.1`, are ignored with no warning,** as in gap 6. Keep
    the log's first half in a.tlog and its second half in 2026-11/a.tlog. The run exits with 0, and
    none of the newest 500 records can be drawn.
15. **A second period silently replaces the first,** though a second `--vehicle` adds to the first.
    `--from 2026-10-01 --until 2026-10-08 --from 2026-12-01 --until 2026-12-08` samples only the week
    in December, and exits with 0. Only NOTES.md says so.
16. **Running as root doesn't let it read another user's logs.** Give a log to another user, with mode
    600. Root can read it with `head`, but the run reports "Permission denied" and exits with 1. If
    the logs are below that user's folder with mode 700, it exits with 2. So `sudo` doesn't help with
    a logger's private files, and README.md doesn't say so.
