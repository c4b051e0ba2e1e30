# Reviews

## 2027-01-09, of 0525cc4

Two small bugs, both in what's reported. No record was lost except through the limits listed last.

**Tried,** on the built program, as root, on ext4 and tmpfs:
- 600 random runs of every command against a separate model, with lines around the sizes of a block
  and of a read, half-written lines, zeros, `--multiline`, `--drop-undated` and `--from-end`.
- A writer, two readers that check every byte, two trims, a dry run and a `--from-end` reader, all
  at once. Also first registrations at once, 2,000 readers, 1,500 logs, held locks, leases and signals.
- 30,000 mutated datetimes, and every zone's clock changes from 2022 to 2027, against Python. They
  differed only in a few zones of Canada, Cuba, Morocco and Moldova, where Python's rules are the
  older ones (2025b against 2026f). Also the years 0 and 9999, odd JSON, and lines of up to 4.6 GB.
- Odd names, offsets and `--keep` values, links and pipes in FOLDER and the registry, and logs that
  were copied, cut short or replaced.

Not tried: other accounts, a full disk, a power cut, XFS and Btrfs.

### Bugs

**1. A trim can report that it freed a negative number of bytes.**
- Input: a log on ext4 (Linux 7.3) whose records have all expired. A writer appends
  `{"time":"2020-01-01T00:00:00Z","text":"my order"}` every 50 ms, while
  `logtrim d trim l --keep 30d --allow-no-readers` runs over and over. It showed in 6 of 3,640 trims,
  each time with the start already at the log's end.
- Right answer: `freed 0 bytes`. The report shows the space freed (SPEC.md), and this trim freed none.
- What it did: it printed this, and exited with 0. The records were unharmed.
  ```text
  l: freed -1400 bytes
    first surviving offset is 1400 (was 1400)
    expired records end at 1400, after the last whole record
  ```

**2. A dry run fails if a reader is unregistered while it runs.**
- Input: one loop runs `register l j --from-end` and `unregister l j`, and another runs
  `trim l --keep 30d --dry-run`. Two other readers stay registered. It showed in about 1 of 1,000.
- Right answer: a report, with or without `j`, as a real trim gives. Nothing is wrong with the log or
  its registry, and README.md names only an overlapping trim as a reason for a dry run to give up.
- What it did: it exited with 1 and no report, saying
  `logtrim: l: "d/.logtrim/l/readers/j": no such file or folder`. Trying again works.

### Limits for the owner to decide on

Each follows from README.md or NOTES.md, and some were settled before. In 1 to 5, a trim erased
records that were unread or unexpired, and exited with 0.

1. **A log that's cut short and grows again passes for the same log.** Register ann on 1,000 old
   records of 50 bytes, append 1,000 more, and save her at 100000. Truncate the log to 60000, as
   restoring a backup would, and append 1,000 new ones. A trim then erases 800 that she has never read.
   The fingerprint was still the one from `register`, since `save` doesn't renew it. A log that was
   empty at `register`, and whose reader writes its own file, passes even after `: > LOG`.
2. **A zone after a space is ignored, and so is `PM`.** With `--time-format datetime --time-zone UTC
   --keep 6h`, the line `2027-01-09 05:20:43 -0800 hello` was erased in the second that it was written.
   `2020-01-31 11:59:59 PM hi` is read 12 hours early. Should such a line be unreadable instead?
3. **With `--multiline`, a change of format loses new lines.** After `2020-01-01T00:00:00Z a` come lines
   like `2099-01-01 00:00:00 new`. Trims free nothing and exit with 0, saying that the last record may
   still grow. Once one line is in the old format again, the next trim erases all those from 2099.
4. **With `--drop-undated`, `NaN` hides a record's time.** Python writes
   `{"time":"2099-01-01T00:00:00Z","score":NaN}` by default. Between two expired records, it's erased.
5. **A record that's glued to a torn one goes by the torn one's time,** with no option given:
   `2020-01-01T00:00:00Z torn2099-01-01T00:00:00Z new` is erased whole.
6. **Only `trim` refuses a log that has a second hard link.** `register`, `save` and `start` accept it,
   though NOTES.md just says that it's refused. Nothing is lost.

## 2027-01-09, of 2f0e8c9

A second review of the same code, looking where the first didn't. Two more small bugs, neither of
which loses a record.

**Tried,** on the built program, as root, on ext4 and tmpfs:
- About 1,700 runs with one fault put into a real system call by `strace`: an I/O error, no space, no
  quota, a failed lock or a kill, at each file call of every command. None harmed a record or hid a
  failed sync, and running the command again always put things right.
- 381 runs with a trim, a `save` or a `register --from-end` stopped at a file call, while the log was
  rotated, its folder in .logtrim was removed, or both. Only limit 4 below came of it.
- Readers that rename their own files during trims, also between two reads of a listing of 600.
  None was overlooked.
- 36,000 generated JSON records and 10,000 `epoch-` times against Python, with no difference. They
  had halves of emoji, escaped and repeated names, huge numbers and deep nesting.
- Speed, on objects of a million names, a record of 300 million lines, 4 GB of stored zeros and 1 GB
  with no newline. None took over 6 seconds.
- A full or closed output, a report appended to its own log, names that aren't UTF-8, few descriptors,
  logs that are append-only, preallocated or 16 TB long, and README.md's first example on a release.

Not tried: other accounts, and so the way that files are saved by anyone but root. Nor a disk that's
really full, a power cut, XFS or Btrfs.

### Bugs

**1. A command that can't write its output exits with 101.**
- Input: `logtrim d trim l --keep 30d --allow-no-readers > /dev/full`, as when a report is sent to the
  full disk that the trim is meant to relieve. `register` and `start` do the same.
- Right answer: exit 1, which README.md gives for anything that failed. It has no 101.
- What it did: it trimmed every log, said `The program couldn't write its standard output.`, and
  exited with 101.

**2. Bytes that aren't UTF-8 can hide the time of a JSON record that's well under 1 GiB.** It takes
hundreds of megabytes of them in one line, so it's unlikely to be met.
- Input: one line, of `{"time":"2020-01-01T00:00:00Z","t":"`, 400,000,000 bytes of 0xFF, and `"}`.
  Then `trim l --keep 30d --allow-no-readers`.
- Right answer: it's erased, as it is with 300,000,000. NOTES.md puts the limit at 1 GiB, and says
  that such bytes don't matter.
- What it did: it erased nothing, said `the record at 0 has no readable time`, and exited with 1.

### Limits for the owner to decide on

These are besides the first review's. In 1 and 2, part of what a writer would call one record is erased.

1. **With `--multiline`, a message's own text can split its record, and stop trims for years.** With
   `--time-format epoch-s`, take the lines `1577836800 ann: call me on` and `2125551234 after six`. The
   phone number is read as a time in 2037. The trim erases the first line, keeps the second and all
   that follows, and exits with 0. So a customer who can type a newline could keep a log from being
   trimmed. A zero byte in a later line splits a record too, though that trim exits with 1.
2. **One trim without `--multiline` beheads a record.** Of `2020-01-01T00:00:00Z ERROR payment` and
   `  at charge`, it erases the first line, and then exits with 1. A trim with `--multiline` is then stuck
   there too, until it's given `--drop-undated`. A log's options aren't remembered.
3. **A backup whose .logtrim is older than its log sends readers into the hole.** Trim to 10000, copy
   .logtrim, trim to 30000, and copy the log, as a backup that overlaps a trim might. On the copy,
   `start` and `register` print 10000 and exit with 0, though 20,000 zeros follow. A trim stops there,
   saying only that the record at 10000 has no readable time.
4. **Removing `.logtrim/LOG` gets around the locks of a command that's running.** README.md advises
   it for a replaced log, and doesn't say to stop the others first. I had to pause the command to see
   either of these. A `save` of 40000 that began on the old log landed in the new one's registry, and
   the next trim erased 40,000 unread bytes. And on a log that hadn't been replaced, a reader was
   registered at 0, and the running trim then erased 25,000 bytes. All of them exited with 0.
5. **A copy that's first trimmed on a full disk can then be refused as replaced.** Copy FOLDER by
   `cp -a`, and trim all of its log while new files can't be written. The trim succeeds, but `save` and
   `trim` are refused from then on, until the fingerprint is removed. Nothing is lost.
6. **If `--keep` is given twice, the last one counts.** `--keep 30d --keep 1d` erased a record that
   was two days old, with no warning.
