# Notes

## Open questions
- **Is a bare name under the last row a sign-off?** "Bob" needs no note, but "Traders" under
  "Northwind" must have one, and they look alike. For now, one capitalized word is a sign-off only
  if nothing else in the table is left over and the last row looks finished: it has its last cell,
  and that is a number or a border, or ends as an earlier row's does. Any other name can get a note.
- **Should every join that only lengthens a last cell have a note?** A lowercase label, such as
  "hardware" under "Paid", looks just like "requested" under "Refund". For now neither is noted, so
  that plain wraps stay quiet. Nor is a label that's taken for a row's empty last cell, unless it's
  a close call.

## Rules that must always hold
1. Nothing that anyone wrote is lost, added or reordered. Only whitespace, line breaks and
   quotation prefixes change.
2. One person's words never end up on another's line: fragments from different messages are never
   joined.
3. Ordinary prose comes out exactly as it went in.
4. A table that's already intact comes out exactly as it went in.
5. A wrapped row comes back on one line, with its cells under the columns of the intact rows, unless
   rule 7 forbids it.
6. When a row could as well be read another way, I'm told which row it is.
7. A table is never changed on the strength of one line that would only lengthen a last cell.
8. When a table is mended and one of its rows is left in pieces, a note names the piece that was
   left.

## Other rules
- A quotation prefix is all the `>` marks that begin a line, however they're spaced. So a fragment
  that itself begins with `>` counts as quoted more deeply, and isn't joined.
- A fragment that lost some of its `>` marks stays where it is, with a note, since it looks just like
  a short inline reply.
- At one quoting level, a message ends at a header such as "From:", an attribution such as "Ann
  wrote:", a title between dashes, a signature's "--", or a line that's quoted by name ("Ann> ").
- A table ends at a blank line, where its message is interrupted, and at a new heading that has the
  first word of its own, and one more. The very same heading ends it only after a sentence.
- A table takes at least two lines that line up, so a wrapped row with no neighbors is left alone,
  without a note.
- Lines are joined and never split, so rows that were run together into a paragraph stay that way.
- Three neighboring lines with the same cells in the same columns are never joined to each other.
- Up to eight fragments are joined to one row.
- When joining and not joining are equally likely, the lines stay apart.
- A line that's joined to the end of a row's last cell has the row named, unless it plainly runs on:
  it begins with a lowercase word, and no intact row's last cell is just the words before it. So
  are the rows of a last column that only some rows have, and that could be a set of labels.
- A sentence, a sign-off or a count such as "(3 rows)" after the last row is never joined, and needs
  no note. Capitalized words with a full stop, such as "Inc.", aren't joined there either, but are
  noted like any other line that's left over.
- In a mended table, every row's prefix is spelled like the first row's. A sentence or a label
  between the rows keeps its own.
- Widths are columns on a screen, with a tab stop every eight. Bytes that aren't UTF-8 are measured
  as Latin-1. MIME, quoted-printable and HTML aren't decoded.
