# Notes

## Open questions
- **What does a record look like?** SPEC.md doesn't say. Here it's a line, with an RFC 3339 time at
  its start or in a field of a JSON object. A time that's a bare number isn't read, since a wrong
  guess at its unit would expire everything.
- **How do readers register and save their places?** SPEC.md doesn't say. Here each has a small file
  in a folder beside the log, which it can write by a command or by itself.

## Rules that must always hold
1. A surviving record keeps its exact bytes and its offset, even one that's appended during a trim.
2. No record is left half erased: the surviving part of a log always begins where a record begins.
3. Nothing that a registered reader hasn't read is removed.
4. An unexpired record stops the trim, even when older timestamps follow it.
5. The first surviving offset is published, and safe from a power cut, before anything below it is
   erased. It never moves back.
6. A dry run changes nothing.
