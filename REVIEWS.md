# Reviews

## 2027-01-09, of 0525cc4

Two small bugs, both in what's reported. No record was lost except through the limits listed last.

**Tried,** on the built program, as root, on ext4 and tmpfs:
- 600 random runs of every command against a separate model, with lines around the sizes of a block
  and of a read, half-written lines, zeros, `--multiline`, `--drop-undated` and `--from-end`.
- A writer, two readers that check every byte, two trims, a dry run and a `--from-end` reader, all
  at once. Also first registrations at once, 2,000 readers, 1,500 logs, held locks, leases and signals.
- 30,000 mutated datetimes, and every zone's clock changes from 2022 to 2027, against Python. They
  differed only in a few zones of Canada, Cuba, Morocco and Moldova, where Python's rules are the
  older ones (2025b against 2026f). Also the years 0 and 9999, odd JSON, and lines of up to 4.6 GB.
- Odd names, offsets and `--keep` values, links and pipes in FOLDER and the registry, and logs that
  were copied, cut short or replaced.

Not tried: other accounts, a full disk, a power cut, XFS and Btrfs.

### Bugs

**1. A trim can report that it freed a negative number of bytes.**
- Input: a log on ext4 (Linux 7.3) whose records have all expired. A writer appends
  `{"time":"2020-01-01T00:00:00Z","text":"my order"}` every 50 ms, while
  `logtrim d trim l --keep 30d --allow-no-readers` runs over and over. It showed in 6 of 3,640 trims,
  each time with the start already at the log's end.
- Right answer: `freed 0 bytes`. The report shows the space freed (SPEC.md), and this trim freed none.
- What it did: it printed this, and exited with 0. The records were unharmed.
  ```text
  l: freed -1400 bytes
    first surviving offset is 1400 (was 1400)
    expired records end at 1400, after the last whole record
  ```

**2. A dry run fails if a reader is unregistered while it runs.**
- Input: one loop runs `register l j --from-end` and `unregister l j`, and another runs
  `trim l --keep 30d --dry-run`. Two other readers stay registered. It showed in about 1 of 1,000.
- Right answer: a report, with or without `j`, as a real trim gives. Nothing is wrong with the log or
  its registry, and README.md names only an overlapping trim as a reason for a dry run to give up.
- What it did: it exited with 1 and no report, saying
  `logtrim: l: "d/.logtrim/l/readers/j": no such file or folder`. Trying again works.

### Limits for the owner to decide on

Each follows from README.md or NOTES.md, and some were settled before. In 1 to 5, a trim erased
records that were unread or unexpired, and exited with 0.

1. **A log that's cut short and grows again passes for the same log.** Register ann on 1,000 old
   records of 50 bytes, append 1,000 more, and save her at 100000. Truncate the log to 60000, as
   restoring a backup would, and append 1,000 new ones. A trim then erases 800 that she has never read.
   The fingerprint was still the one from `register`, since `save` doesn't renew it. A log that was
   empty at `register`, and whose reader writes its own file, passes even after `: > LOG`.
2. **A zone after a space is ignored, and so is `PM`.** With `--time-format datetime --time-zone UTC
   --keep 6h`, the line `2027-01-09 05:20:43 -0800 hello` was erased in the second that it was written.
   `2020-01-31 11:59:59 PM hi` is read 12 hours early. Should such a line be unreadable instead?
3. **With `--multiline`, a change of format loses new lines.** After `2020-01-01T00:00:00Z a` come lines
   like `2099-01-01 00:00:00 new`. Trims free nothing and exit with 0, saying that the last record may
   still grow. Once one line is in the old format again, the next trim erases all those from 2099.
4. **With `--drop-undated`, `NaN` hides a record's time.** Python writes
   `{"time":"2099-01-01T00:00:00Z","score":NaN}` by default. Between two expired records, it's erased.
5. **A record that's glued to a torn one goes by the torn one's time,** with no option given:
   `2020-01-01T00:00:00Z torn2099-01-01T00:00:00Z new` is erased whole.
6. **Only `trim` refuses a log that has a second hard link.** `register`, `save` and `start` accept it,
   though NOTES.md just says that it's refused. Nothing is lost.
