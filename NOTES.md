# Notes

## Open questions
None.

## Rules that must always hold
1. A surviving record keeps its exact bytes and its offset, even one that's appended during a trim.
2. No record is left half erased: the surviving part of a log always begins where a record begins.
   With `--multiline`, a record's lines all go or all stay, wherever the readers are, and even while
   lines are being appended. A power cut during a punch can tear records below the first surviving
   offset, and the next trim erases them.
3. Nothing that a registered reader hasn't read is removed. So a log that has been replaced is
   refused, as far as its fingerprint can tell (README.md). And `save` and `register --from-end`
   sync the log first, so that a power cut can't leave a position past its end.
4. An unexpired record stops the trim, in every format, even when older timestamps follow it, and
   whatever names it repeats. So it does if it holds `NaN`, or if `PM` or a zone such as `-0800`
   follows its time. No word that follows a time makes it earlier or unreadable.
5. A number in the wrong unit, or a time with no known zone, is never read as a time.
6. The first surviving offset is published, and safe from a power cut, before anything below it is
   erased. It never moves back.
7. A reader that's added with `--from-end` begins just after a newline or at the first surviving
   offset, even while the log is being appended to.
8. A dry run creates nothing and changes nothing, anywhere, and never makes a trim fail.
9. No lock on one log keeps a trim from reaching the others.
10. Root can trim any log that its owner can, with the same result, and doesn't lock the owner out.
11. Whatever links another account plants in FOLDER or .logtrim, a command run by root never writes,
    erases or gives away a file outside FOLDER.

## Other rules
These are the ones that neither SPEC.md nor README.md gives.

### Records and times
- A record that's exactly `--keep` old hasn't expired, and one from the future stops the trim.
- A fraction may have any number of digits, and those finer than a microsecond are dropped. In an
  `epoch-` time it follows a dot, never a comma.
- A `datetime`'s own zone is `Z`, or a sign and `HH:MM`, `HHMM` or `HH`, up to 23:59. `T` and `Z` are
  capitals, and the name in `--time-zone` is case-sensitive too.
- A `datetime`'s second may be 60 only at the end of a UTC day, as in RFC 3339. That's judged without
  a zone or `PM` that follows a space, which can then still make it later.
- A line has no readable time if it's blank or has a zero byte, or is JSON of 1 GiB or more. A byte
  that isn't UTF-8 may count as three toward that, and otherwise doesn't matter. A `--time-path` of
  more than 10,000 names finds no time either, since JSON isn't parsed any deeper.
- A byte-order mark and blanks at the start of a line are skipped. But with `--multiline`, only a
  line's very first byte says whether it's indented, so one that begins with that mark isn't.
- With `--multiline` and `--drop-undated`, an expired last record stays, but lets the undated ones
  before it go.

### Logs and readers
- The name of a log or a reader can't begin with a dot. The first surviving offset and the readers go
  with a log's name, so to rename a log, rename its folder in .logtrim too.
- A log that's a symbolic link is refused. One that has a second hard link is refused only by `trim`,
  until that link is removed. If it becomes either during a trim, nothing more is punched.
- A log that has no published start begins at its first byte that isn't zero, or else at its end.
- If a reader's file is damaged, or is below the start or past the log's end, that log isn't trimmed.
  Any file in a log's folder in .logtrim counts as damaged if it's over 4 KiB.
- `--from-end` goes by where the log ended before the command waited for the sync or the readers'
  lock, so what's appended meanwhile is ahead of the reader. If a trim passes that place meanwhile,
  the reader begins at the new first surviving offset.
- A damaged fingerprint stops `trim`, `register` and `save`, but `unregister` works even on a log that
  has been replaced. `register` compares the fingerprint before it checks any offset. A trim
  renews it. `register` and `save` do only if it's missing, is from before a copy, or has less than
  4 KiB of surviving records, and they then sync the log. On a full disk it isn't renewed, and the
  command goes on.

### Trims
- One log's failure doesn't stop the others. A second trim of a log fails at once, and doesn't wait.
- A trim refuses a log that's shorter than its start, or has records below that which have to stay.
  So an interrupted trim has to be finished with options that read its records the same way, and
  expire at least as much.
- If the punch fails, as on a file system that has no holes, the published start stands.
- Space is freed in whole blocks, and the rest of the stretch is zeroed. The report counts the blocks
  that the file has stopped storing, which a snapshot may still hold. They include a last one that was
  partly filled, if the file system frees it, as ext4 does, and no writer takes it again at once.
  Blocks of the file system's own bookkeeping aren't counted.
- A trim works on a full disk, though `save` doesn't. It uses a block that an earlier `register` or
  trim set aside in `.logtrim/LOG/spare`, and needs a file system that overwrites in place, as ext4 and
  XFS do. A spare that has a second hard link isn't used. The spare and the start swap places, so it's
  never used up, unless the file system can't swap two names. A trim that ends with no spare makes
  one, if it can have the readers' lock in what's left of its 30 seconds. It succeeds either way.
- A dry run knows that a trim is running by a shared `fcntl` lock that the trim has on `.logtrim/LOG`.
  So it takes another program's for a trim too, and doesn't notice a plain `flock` there. If the last
  reader leaves while it runs, it may be refused for having no readers, as a trim would be.

### Owners and modes
- Root's command fails if it can't give what it creates to the owner, as without CAP_CHOWN.
- A killed command of root's may leave a `.logtrim-draft-…` file or folder. It's in nobody's way, and
  goes when root next writes what it was a draft of.
- The start keeps its mode when it's published. But in a container that doesn't map every id, the
  account 65534 can't tell that the file is its own, and a tight umask then narrows the mode.
