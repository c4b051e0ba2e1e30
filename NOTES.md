# Notes

## Open questions
None.

## Rules that must always hold
1. A surviving record keeps its exact bytes and its offset, even one that's appended during a trim.
2. No record is left half erased: the surviving part of a log always begins where a record begins.
   A power cut during a punch can tear records below that, and the next trim erases them.
3. Nothing that a registered reader hasn't read is removed. So a log that has been replaced is
   refused, as far as its fingerprint can tell (README.md). And `save` and `register --from-end`
   sync the log first, so that a power cut can't leave a position past its end.
4. An unexpired record stops the trim, in every format, even when older timestamps follow it, and
   whatever names it repeats. So it does if it holds `NaN`, or if `PM` or a zone such as `-0800`
   follows its time. No word that follows a time makes it earlier or unreadable.
5. The first surviving offset is published, and safe from a power cut, before anything below it is
   erased. It never moves back.
6. A dry run creates nothing and changes nothing, anywhere, and never makes a trim fail.
7. Root can trim any log that its owner can, with the same result, and doesn't lock the owner out.
8. Whatever links another account plants in FOLDER or .logtrim, a command run by root never writes,
   erases or gives away a file outside FOLDER.
9. No lock on one log keeps a trim from reaching the others.
10. With `--multiline`, a record's lines all go or all stay, wherever the readers are, and even while
    lines are being appended.
11. A number in the wrong unit, or a time with no known zone, is never read as a time.
12. A reader that's added with `--from-end` begins just after a newline or at the first surviving
    offset, even while the log is being appended to.

## Other rules
- A record that's exactly `--keep` old hasn't expired, and one from the future stops the trim.
- A time that's a bare number is only read with an `epoch-` format, since a wrong guess at its unit
  would expire everything. Its fraction follows a dot, never a comma.
- A `datetime`'s own zone is `Z`, or a sign and `HH:MM`, `HHMM` or `HH`, up to 23:59. `T` and `Z` are
  capitals. Its second may be 60 only at the end of a UTC day, as in RFC 3339. That's judged
  without a zone or `PM` that follows a space, which can then still make it later.
- A fraction may have any number of digits, and those finer than a microsecond are dropped.
- Square brackets aren't read around an `rfc3339` time, or inside a JSON string.
- A zone's name is case-sensitive. Its rules are built into the program, and aren't the machine's.
- A path of more than 10,000 names finds no time, since JSON isn't parsed any deeper.
- A last line with no newline is still being written, and stays.
- A line has no readable time if it's blank or has a zero byte, or is JSON that's invalid or is
  1 GiB or more. A byte that isn't UTF-8 may count as three toward that, and otherwise doesn't matter.
  It takes `--drop-undated` to erase such a record. A byte-order mark and blanks at the start of a
  line are skipped.
- With `--multiline`, only a line's very first byte says whether it begins with a space or a tab, so
  one that begins with a byte-order mark doesn't.
- With `--multiline` and `--drop-undated`, an expired last record stays, but lets the undated ones
  before it go.
- A reader in the middle of a record keeps all of that record.
- `--from-end` goes by where the log ended before the command waited for the sync or the readers'
  lock, so what's appended meanwhile is ahead of the reader. If a trim passes that place meanwhile,
  the reader begins at the new first surviving offset.
- If a reader's file is damaged, or is below the start or past the log's end, that log isn't trimmed.
  A file in the registry that's over 4 KiB counts as damaged.
- A log that's a symbolic link is refused. One that has a second hard link is refused only by `trim`,
  until that link is removed. If it becomes either during a trim, nothing more is punched. Names can't
  begin with a dot.
- The start and the readers go with a log's name. To rename a log, rename its folder in .logtrim too.
- A log that has no published start begins at its first byte that isn't zero, or else at its end.
- `unregister` works on a log that has been replaced. A damaged fingerprint stops all but that and
  `start`. `register` compares the fingerprint before it checks any offset.
- A trim renews the fingerprint. `register` and `save` do only if it's missing, is from before a copy,
  or has less than 4 KiB of surviving records, and they then sync the log. On a full disk it isn't
  renewed, and the command goes on.
- A trim refuses a log that's shorter than its start, or has records below that which have to stay.
  So an interrupted trim has to be finished with options that read its records the same way, and
  expire at least as much.
- One log's failure doesn't stop the others. A second trim of a log fails at once, and doesn't wait.
- A dry run knows that a trim is running by a shared `fcntl` lock that the trim has on `.logtrim/LOG`,
  so it takes another program's for a trim too. It doesn't notice a plain `flock` there.
- A dry run may be refused for having no readers, as a trim would be, if the last one leaves meanwhile.
- Once a trim has erased records, it only wants the readers' lock if the spare file is missing. If it
  can't have it in what's left of its 30 seconds, it still reports and succeeds.
- If the punch fails, as on a file system that has no holes, the published start stands.
- Space is freed in whole blocks, and the rest of the stretch is zeroed. The report counts the blocks
  that the file has stopped storing, which a snapshot may still hold. They include a last one that was
  partly filled, if the file system frees it, as ext4 does, and no writer takes it again at once.
  Blocks of the file system's own bookkeeping aren't counted.
- A killed command of root's may leave a `.logtrim-draft-…` file or folder. It's in nobody's way, and
  goes when root next writes what it was a draft of.
- Root's command fails if it can't give what it creates to the owner, as without CAP_CHOWN.
- The start keeps its mode when it's published. But in a container that doesn't map every id, the
  account 65534 can't tell that the file is its own, and a tight umask then narrows the mode.
- A trim works on a full disk, by a block set aside in `.logtrim/LOG/spare`. That needs an earlier
  `register` or trim, and a file system that overwrites in place, as ext4 and XFS do. A spare that
  has a second hard link isn't used. The spare and the start swap places, so it's never used up,
  unless the file system can't swap two names. `save` doesn't work on a full disk.
