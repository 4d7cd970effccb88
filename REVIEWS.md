# Reviews

## 2027-01-07, at 0934025
**I found no bug.** One sentence that README.md called proved said too much (the last gap below).

### What I tried
- Options at and past their limits, and odd numbers, half-lives and times.
- Folders with odd names, or reached through links and `..`. Output that's full, closed, slow, or
  sent into a log in the folder.
- Logs that are empty, torn, filled with zeros, copied, or inside a payload, and ones that grow,
  shrink or are replaced during a run.
- 480 new random folders against test/model.py's parser and sampler, and 20,000 short logs with
  ties and one wrong time, none of which lost more than one frame.
- 3,000 seeds on four records a half-life apart, which were drawn 216, 376, 787 and 1,621 times.
- Three million tied rows, a million vehicles, 60,000 `--vehicle` options, 100,000 files and the
  largest payloads, each in under 6 seconds. Only a log with 5 GiB of zeros was slow. Its answer
  was right, but took 115 seconds.

I didn't try a file that the user may not read.

### Gaps for the owner to decide
These could hurt a user, worst first. README.md or NOTES.md allows each of the first seven. "The
log" has 1,000 frames of 20 bytes, an hour apart from 2026-10-01.

1. **One wrong clock can take the whole sample, with no warning.** Add to testdata/fleet a log of 20
   records dated 2096. With `--seed 1`, all 20 rows are those, nothing is reported, and the exit code
   is 0. A wrong time in a log's last frame takes a row in the same way. Should a run say when its
   rows are years later than the rest?
2. **Two wrong times in a row lose the rest of a file.** Set bit 41 in the times of the log's 11th and
   12th frames. Both are kept, dated 2096, and the 988 good frames after them are reported as going
   back in time. With a wrong time in the last frame but one, the good last frame is blamed likewise.
   So the report names a good frame's time, and not the wrong one. A good first frame is blamed too,
   if the two after it are dated 1970.
3. **A clock that's reset loses the newest records.** Date the log's second half from 1970. Those 500
   frames are reported, and can't be sampled.
4. **A torn write loses the rest of a file, and prints a false payload.** Cut the last 4 bytes from
   the log's 501st frame, as if the logger lost power and then went on. That frame is printed with 4
   bytes of the next one, and the 499 after it are lost under one report of an overrun.
5. **A wrong length can hide a record, with no warning.** Change one frame's length from 18 to 38.
   The next frame becomes part of its payload, and the exit code is 0. The format has no checksum.
6. **A log named `B.TLOG` is ignored, with no warning,** if the folder also has an `a.tlog`. A logger
   that writes to a FAT card may well use such names.
7. **What's added to a log after it's opened is left out, with no warning.** A record of vehicle 2
   that's added during a run with `--vehicle 2` gives "no records chosen for vehicle 2".
8. **A copy of a log counts twice.** With the log under two names, `--half-life 1h --seed 1` gives 20
   rows that have only 11 different records. Nothing says whether copies should count.
9. **Another vehicle's log changes which rows a seed gives.** Run `--per-vehicle --size 5 --seed 2`
   on testdata/fleet, and again without van-17.tlog. All five of van 42's rows change. Each sample
   is a fair one, and a seed is only promised to repeat on the same logs. But README.md called it
   proved that "no other vehicle's record changes" a vehicle's sample. What's proved is that none
   pushes a record out of it. Should a van's rows stay the same as other vans' logs come and grow?
