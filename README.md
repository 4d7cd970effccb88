# telemetry-sample

telemetry-sample is for field engineers who have months of vehicle telemetry, and want a few records
to look through by hand. It reads a folder of `.tlog` logs and prints a small random sample of their
records, in which recent ones are more likely. If a log is damaged, it reports that and samples the
rest.

## Running it
You need Stet and a C compiler, since the logs are read by a C library in reader/. Build the program
from the top of this project:

    stet build -o out/telemetry-sample

That also makes the folder out/telemetry-sample.foreign, which has to stay beside the program.

The folder testdata/fleet has 90 days of logs from two vans. This draws five of their records:

    $ out/telemetry-sample --size 5 --seed 2 testdata/fleet
    2026-11-18T09:50:38.523Z	17	van-17.tlog:4011	speed=55 rpm=2010 coolant=94
    2026-12-12T02:24:12.215Z	17	van-17.tlog:6025	speed=33 rpm=1526 coolant=95
    2026-12-14T16:37:34.221Z	42	van-42.tlog:6225	speed=100 rpm=3000 coolant=93
    2026-12-19T06:08:16.647Z	17	van-17.tlog:6609	speed=61 rpm=2142 coolant=94
    2026-12-27T17:36:36.404Z	42	van-42.tlog:7310	speed=78 rpm=2516 coolant=98

The sample is printed oldest first. Each row has the time, the vehicle, the file and byte offset,
and the payload, with tabs between them. Any byte that isn't printable ASCII is shown as `\xNN`, and
a backslash as `\\`.

| Option | Default | Meaning |
|-|-|-|
| `-n N`, `--size N` | 20 | A sample keeps this many records. |
| `--half-life TIME` | `7d` | A record this much older than another is half as likely at each draw. It can be from `1s` to `3650d`. |
| `--seed N` | random | With the same logs and options, the same seed gives the same sample. |
| `--vehicle N` | any | This chooses records with that vehicle number, whatever their file is called. It has to be from 0 to 4294967295, in digits only. Repeat it to choose several. |
| `--from WHEN` | no limit | This chooses records at or after a time, such as `2026-11-18`. |
| `--until WHEN` | no limit | This chooses records strictly before a time, which has to be after `--from`. |
| `--per-vehicle` | one sample | This keeps a sample for each vehicle that has a chosen record. |

It exits with 0 if all went well, and with 1 if it reported damage or a file that was replaced or that
it couldn't read, and sampled the rest. It exits with 2 for a bad option, or a folder that it can't
open or that has no logs, and with 3 if the output couldn't be written. A closed pipe, as after
`| head`, ends it quietly with 141. Try `out/telemetry-sample testdata/damaged` to see some reports.

Three things may surprise you:
- A copy of a log counts twice, so a sample can show the same record under two names.
- Running as root doesn't let it read another user's private logs. It reports "Permission denied".
- Inside the log folder, a link to a folder is ignored, unless its name is a log's or has `.tlog.`
  in it.

## What's proved, and what's only tested
**The sampling is proved,** for every input. A sample never holds more records than its size, and it
holds those with the highest priorities, where a record's priority comes from its time and from
chance. Each sample is offered just the records that you chose for it, and none is made up.

**The C reader's answers are checked on every run.** The reader is meant to report damage and leave it
out. If it ever returned a record twice, or one that runs past its log or goes back in time, or if it
left out part of a log in silence, the program would stop without a sample.

**The rest is only tested.** That includes all of the C reader, and so which files are logs, what's
in a record and what counts as damage. It also includes the odds of being drawn, the options, the
printing, and the code that joins these parts.

[Proofs and tests in detail](#proofs-and-tests-in-detail) has the full lists. To check it all, run
`stet prove --thorough` and then `stet test --thorough --scripts`. The scripts need Python 3 and a C
compiler with sanitizers.

## Choosing vehicles and days
This draws five records from every van:

    $ out/telemetry-sample --per-vehicle --size 5 --seed 2 testdata/fleet
    2026-11-18T09:50:38.523Z	17	van-17.tlog:4011	speed=55 rpm=2010 coolant=94
    2026-12-07T14:26:50.924Z	17	van-17.tlog:5647	speed=104 rpm=3088 coolant=82
    2026-12-12T02:24:12.215Z	17	van-17.tlog:6025	speed=33 rpm=1526 coolant=95
    2026-12-19T06:08:16.647Z	17	van-17.tlog:6609	speed=61 rpm=2142 coolant=94
    2026-12-19T18:50:21.813Z	17	van-17.tlog:6651	speed=102 rpm=3044 coolant=95
    2026-12-07T06:13:04.600Z	42	van-42.tlog:5603	speed=5 rpm=910 coolant=80
    2026-12-14T16:37:34.221Z	42	van-42.tlog:6225	speed=100 rpm=3000 coolant=93
    2026-12-25T09:27:12.415Z	42	van-42.tlog:7100	speed=92 rpm=2824 coolant=89
    2026-12-27T17:36:36.404Z	42	van-42.tlog:7310	speed=78 rpm=2516 coolant=98
    2026-12-29T20:40:04.829Z	42	van-42.tlog:7478	speed=83 rpm=2626 coolant=90

The samples come in order of vehicle number, each oldest first. However old a vehicle's records are,
no other vehicle's can push them out. Without `--per-vehicle` there's one sample, even if you name
several vehicles.

If van 17 failed on 18 November, this draws from its records in the week before:

    $ out/telemetry-sample --vehicle 17 --from 2026-11-11 --until 2026-11-18 --size 5 --seed 2 testdata/fleet
    2026-11-13T06:03:55.788Z	17	van-17.tlog:3592	speed=93 rpm=2846 coolant=89
    2026-11-15T04:39:35.659Z	17	van-17.tlog:3760	speed=15 rpm=1130 coolant=88
    2026-11-16T09:00:01.593Z	17	van-17.tlog:3842	speed=87 rpm=2714 coolant=86
    2026-11-16T15:58:56.426Z	17	van-17.tlog:3884	speed=46 rpm=1812 coolant=84
    2026-11-17T13:33:04.505Z	17	van-17.tlog:3968	speed=100 rpm=3000 coolant=89

A record is *chosen* if it meets all of `--vehicle`, `--from` and `--until` that you give, and only
chosen records are sampled. With the same seed and half-life, narrowing the choice never loses a row
that's still chosen, exact ties aside.

WHEN is in UTC, in a year from 1970 to 9999. It's written as `2026-11-18` for the start of that day,
`2026-11-18T09:50Z`, `2026-11-18T09:50:38Z` or `2026-11-18T09:50:38.523Z`, so you can paste in a
printed time. A run has one period, so a second `--from` or `--until` is refused, even with the same
value.

Choosing changes nothing about damage: every log is read to its end, and the reports and the exit
code are the same. After those reports, each named vehicle that has no chosen record gets a line on
standard error, which doesn't change the exit code:

    telemetry-sample: no records chosen for vehicle 71

If you give a time but no vehicle, and nothing is chosen, the line is
`telemetry-sample: no records chosen`.

## The logs
A log is a file whose name ends in `.tlog`, in any mix of capitals, directly inside the folder. It's
a series of frames, in which numbers are unsigned and little-endian. Within a file, times must not go
backward.

| Bytes | Field |
|-|-|
| 2 | Length of the rest of the frame |
| 8 | Time, in milliseconds since 1970 in UTC, up to the end of the year 9999 |
| 4 | Vehicle number |
| the rest | Payload |

There's no checksum, so damage that leaves a frame looking valid isn't noticed.

The folder's other entries aren't read. Each subfolder gets a line on standard error, and so does
anything else with `.tlog.` in its name, in any mix of capitals. The rest are ignored. A link is
never followed, so one to a folder doesn't count as a subfolder.

    telemetry-sample: 2026-11: not read, since it's a subfolder
    telemetry-sample: a.tlog.1: not read, since its name doesn't end in .tlog

These lines come first, in byte order of name, even if the folder is then refused for having no logs.
They don't change the exit code.

## Reports of damage
A report goes to standard error, and starts with the file and the byte offset. If it's about a frame
that was skipped, it ends with that frame's own time and vehicle, written as they are in a row:

    telemetry-sample: depot.tlog:34: skipped a frame that goes back in time (2022-02-16T01:20:00.000Z, vehicle 9)

- They're given however wrong they look, and whether or not `--vehicle`, `--from` and `--until` would
  choose that frame. A vehicle that's only in damaged frames still has no chosen record.
- A time after the year 9999 has no date, so it's given as the number that's stored, as in
  `(253402300800000 ms, vehicle 9)`.
- Skipped frames in a row share one report, which has the first one's time and vehicle.
- Neither is given for a frame that's too short to hold a record, or for a shared report that starts
  with one. Nor are they for a frame that runs past the end of its file, which is never read, or in
  a report about a whole file.

## Wrong times
A frame whose time is earlier than the last record taken from its file is skipped and reported, as
when a vehicle's clock is set back. A time in the future is trusted, unless it jumps ahead. A frame
that would otherwise be a record *jumps ahead* if all of these are true:
- The two frames straight after it, in the same file, both fit in the file and are long enough for a
  record.
- Both of their times are earlier than its time.
- Neither of their times is earlier than the last record taken from this file, if there is one.

It's skipped and reported, and doesn't count as the file's last record. The two frames after it are
then judged like any others. So in a log that's otherwise sound, one wrong time costs one frame at
most. testdata/flipped has a log with one bit flipped in its first time, which is reported as:

    telemetry-sample: van-17.tlog:0: skipped a frame that jumps ahead in time (2096-06-06T21:26:57.958Z, vehicle 17)

The rule is a guess, and has limits:
- A time that's wrongly far ahead is kept if it's in one of a file's last two frames. It may be kept
  if more damage follows it, as when several wrong times come in a row.
- The frames after one that's kept are still skipped until their times catch up.
- A good frame is blamed if the two after it are wrongly early, but not earlier than the record
  before it, or there's none. That can happen when a clock is set back just after a log begins.

## Zeroed bytes
Zeros read as frames that are too short to hold a record. If they end in the middle of a real frame,
the bytes after them can look like a record that was never logged. So after a frame that's too short,
and until that file's next record, a frame that would otherwise be a record is taken only if it's
*confirmed* in one of these ways:
- It ends exactly at the file's end.
- The frame straight after it fits in the file, is long enough for a record, and is dated no earlier
  than it and no later than the year 9999.

Otherwise it's skipped, counts in the shared report that's already under way, and doesn't count as
the file's last record.

This rule is a guess too, and has limits:
- A record can still be made up, if by chance it ends at the file's end or the bytes after it look
  like a later frame.
- A frame that the zeros begin in may still be taken, with zeros in its time, vehicle or payload.
  Nor does the rule help with damage that leaves no frame too short, such as a torn write.
- A good frame after a short one is lost if the frame after it is damaged or cut off.
- It doesn't find where the real frames start again, so zeros often cost the rest of their file.
  That's reported.

## Logs that change during a run
The folder is listed once, at the start, and each log is opened when its turn comes. If by then it's a
different file, or is shorter than it was, as after a rotation, it's reported:

    telemetry-sample: van.tlog:0: the file was replaced or cut short after the run began

What's now under that name is then read as usual. Run it again to sample a log that has a new name. A
log that only grew isn't reported, and one that's gone or can't be read gets just the report of that.

It goes by a file's size, its device and inode numbers and, on Linux, the time that it was created. So
it can't notice:
- A log that's overwritten in place, or that's emptied or cut short and then grows back to at least
  its old size, whether before its turn or while it's read.
- A log that's removed, if a new one that's at least as long gets its name and its inode number. That
  needs a system that gives no creation times, or both to be created within a few milliseconds.
- A rotation in the moment while the folder is being listed.
- A log that first appears after that, or what's added to a log after it's opened. Those aren't read.

On a file system whose inode numbers don't last, such as FAT, a log that hasn't changed may be
reported.

## How it samples
A record's priority is the number of half-lives from the landmark to its time, plus a random term
called its luck. That's a logarithm to base 2, and it's stored with 24 bits after the point. When a
time is past the landmark by more than 1,024 half-lives for each record that's held, the landmark
moves up to it. It moves by a whole number of half-lives, so nothing has to be rounded. Each
sample has its own landmark. Every record draws its luck, whether or not it's chosen.

Memory depends on how many rows are printed, and not on the length of the logs. A run over 31 million
records (1.3 GB) took about 11 seconds and 14 MB. With `--per-vehicle`, ten million records from
100,000 vehicles took about 12 seconds and 630 MB, for two million rows.

## Proofs and tests in detail
### What's proved
These are proved about choosing:
- Each sample is offered just the chosen records that belong to it, once each and with the luck that
  they drew.
- With `--per-vehicle`, every vehicle that has a chosen record gets a sample, and no other vehicle's
  record can enter it or push a record out. Other vehicles' logs can still change the luck that its
  records draw, so a seed repeats a sample only if all the logs are the same.
- Every row is a record that was read and is chosen.
- A vehicle that you name gets its "no records chosen" line if, and only if, it has no chosen record.
  The same goes for a period that you give without a vehicle.

These are proved about sampling:
- A sample never holds more records than its size, and drops none while it has room.
- It holds the records with the highest priorities of those offered to it. It never makes one up or
  holds one twice, though the same record in two logs counts as two.
- If a new record ties for the last place in a full sample, the one that's already held stays.
- With equal luck, a newer record never has a lower priority, and no luck makes up for being 61
  half-lives older.
- Moving a sample's landmark subtracts the same integer from every priority in it. Records read after
  the move rank just as they would have without it.
- Those moves take fewer than 250 million subtractions in all for each sample, however large the
  sample and the logs are.
- Priorities fit in 64 bits, for every time and half-life that's allowed.
- The sort for printing puts records oldest first, and loses none. Those with the same time go by
  file name and then by offset.

These are proved about reading, given that the reader's answers pass the checks below, which no run
can skip:
- No record runs past its file or comes twice, and no time in a file goes backward.
- Every byte that a log had when it was opened is in a record or covered by a report. One report may
  cover all the rest of a file, but the report that a log was replaced covers none of it.

The compiler also checks that the Stet code never reads the clock.

These proofs are about the parts. The C reader is only tested, and so is the code that joins the
parts: reading the options, handing each record to the samples, and printing the reports and the
rows. So it's only tested that every record in a sample is printed, once and in order.

### What's checked as it runs
If one of the reader's answers fails a check, the program stops with 101 and prints no sample. A test
builds it with a reader that lies in each of these ways, and sees it stop.
- Times are in range, and within a file never go backward, even from one batch to the next.
- Each record or report starts where the last one ended, and together they end just where the file
  does. A frame that's reported as running past the end has a length that does.
- Files come in order of name, and there are as many as the reader listed at the start.

The reader also runs in a sandbox. It can read the log folder and the system's programs and
libraries, which include all of /usr, and can't change files or use the network. A test builds the
program with a reader that tries to, and sees each attempt denied.

### What's only tested
- The C reader is run under memory sanitizers, compared with a separate parser on random, damaged
  logs, and run on logs that grow, shrink, go or become unreadable meanwhile. The checks above take
  its word for which logs there are, how big each is, what's in a record, and whether a frame that it
  skips or can't read is really at fault. They also see only what it returns, and not what it reads.
- To see which entries are logs and which get a "not read" line, the tests try about a thousand
  names, each as a file, a subfolder, a link to a folder and a pipe.
- A log that's replaced or cut short before its turn is reported, and one that only grew isn't. The
  tests try every series of up to three changes from a few kinds.
- The C reader decides which frames jump ahead, so it's only tested that one wrong time costs one
  frame at most. The tests try every log of up to five frames from a few kinds, each bit of each time
  in a longer one, and a wrong time on either side of a batch's end.
- It also decides which frames are confirmed after one that's too short. The tests zero every span of
  a short log and each sector of longer ones, and look for made-up rows.
- A report's time and vehicle are those of the frame at its offset. The separate parser reads them
  from that frame, and the reports have to match in full, including how they're written.
- True answers from the reader pass the checks on their offsets and sizes.
- The command passes every record to the samples once, prints every report, and prints all that the
  samples hold, in order of vehicle and then oldest first. For a given seed, a separate sampler works
  out which records have the highest priorities, and the output has to be just those. It's tried with
  every combination of `--vehicle`, `--from`, `--until` and `--per-vehicle`.
- Those four options change no record's luck, and nothing about damage.
- Luck is within its range, and has the right distribution, so that a record's chance halves with
  each half-life. Luck that was out of range would stop the program.
- The tests also cover the options, how a time is read, the messages, the exit codes and the examples
  above. What happens under root was only tried by hand.
