# tablemend

Puts back together the tables that email quoting and line wrapping have broken.

Build it with `stet build`, which writes tmp/main. It reads a plain-text email from a file or from
standard input, and prints it with its tables mended:

```sh
tmp/main <<'END'
> > Order  Customer           Qty    Total  Status
> > 1001   Acme Ltd             2    10.00  Not sent
> > 1002   Bolt and Sons       15   112.50
> > Backordered
> > 1003   Cogs                 1     3.00
> > Spares
> > 1004   Dynamo             120  1300.00  Held at
> > the border
> Which of these are late?
END
```
```text
> > Order  Customer           Qty    Total  Status
> > 1001   Acme Ltd             2    10.00  Not sent
> > 1002   Bolt and Sons       15   112.50  Backordered
> > 1003   Cogs                 1     3.00
> > Spares
> > 1004   Dynamo             120  1300.00  Held at the border
> Which of these are late?
tablemend: line 5 (input line 6): left alone, but could belong to the row above
```

The last line is a note, on standard error. "Spares" would have fitted on the line above, so it may
be a label. The exit code is 0 with or without notes, 2 for a wrong option or unreadable input, and
3 if the output or a note couldn't be written.

## How it decides
It separates the messages, finds lines whose cells line up, and learns the columns and the wrap
widths from them. Then it tries each fragment at each place where it could fit, and takes the
reading that's most like the intact rows (src/costs.stet). A close call gets a note. Columns may be
set apart by spaces, tabs or borders.

One line that would only lengthen the last cell above it can't be told from a shell's prompt or an
exception in a log. If that would be a table's only join, the table is left byte for byte and the
line gets a note. So a table whose only break is inside its last cell stays broken. Two or more such
lines can still be taken for a wrap, but a row is then named if its last piece could be a label, as
"Credit notes" could. A row that lacks its last cell or its closing border is mended even if it's
the only broken one.

A line between the rows, or right under the last, that is neither a row nor joined to one gets a
"left alone" note with its own line number, if its first word wouldn't have fitted on the line
above. The measure is the table's longest line that has a space in it. In a mended table such a line
is noted unless the row above has its last cell and room for that word. A sentence, a sign-off or a
count after the last row needs no note.

## What's proved
These hold for every email on which the tool finishes. The numbers are those of the rules in
NOTES.md. A *passage* is a run of lines at one quoting level, with no blank line or boundary between
messages in it.

- **Nothing is lost (1).** The output has exactly the input's bytes, in order, apart from whitespace
  and the `>` marks that begin a line. The `>` of `a -> b` stays. The command prints just that text.
  That a join neither splits a word nor runs two together, without a note, is only tested.
- **Messages stay apart (2).** Each of those bytes stays at its quoting level. Each passage keeps its
  own bytes and the line break after it. Recognizing a boundary at one level, such as "Ann wrote:",
  is only tested.
- **Prose and intact tables are left alone (3, 4),** in these cases:
  - An email that comes out with as many lines as it had is unchanged, byte for byte.
  - What becomes of a passage depends on its own lines alone, whatever is mended elsewhere.
  - A passage is unchanged if each line has a letter, and is single-spaced printable ASCII with no
    `|`. So is any other passage in which no line has two cells.
  - Three neighboring lines with the same cells in the same columns are never joined to each other.
    A passage that's all such lines is unchanged.
  - So is a passage of three or more lines that have equally many tabs inside them, at least one, as
    a spreadsheet's rows do.
  - A table's joins stay within eight lines of its rows, and never take a sentence, a sign-off or a
    count from above its first row or under its last.
  - A line that takes no part in a join can only have its prefix respelled, and only inside a table
    that had a row joined.

  Telling where a line's cells are, and whether it's a sentence, is only tested.
- **No table is changed for one line that only lengthens a last cell (7).** After a number, a word
  that lines up with one in every other row counts as a new cell, as a listing's file name does.
- **A piece that's left is named (8).** Take a line between a mended table's rows, or right under the
  last. It's joined, or has a "left alone" note with its own input line number, unless it lines up as
  a row, is a horizontal rule, or is under a full row that had room for its first word. Under the
  last row, the proof also leaves out prose, a new heading and a single capitalized word. It stops at
  the end of the passage, so naming a piece that looks like another message is only tested.
- **No note is lost quietly.** The exit code isn't 0 if writing a note failed.

Where these speak of a table, its rows, its columns or its width, they mean those that the tool
found. Finding them is only tested. The claims are on `mend` (src/mend.stet) and `plan_repairs`
(src/repairs.stet), in the terms of src/writing.stet and src/rules.stet.

## What's only tested
Choosing the repairs is guesswork. So it's only tested that rows come back aligned (5), that other
prose and other intact tables are left alone, such as one with labels or empty cells, and that a
doubtful row is seen to be so (6). That every doubt then becomes a note is proved. The notes' output
line numbers, printing the notes, reading the input, and that the tool neither crashes nor hangs are
only tested. The tests include made-up emails and invoices that are wrapped up to three times,
invoices with section labels, neighboring tables, file listings, spreadsheets, justified prose, and a
table of 20,000 rows.

A guess can be wrong. The usual mistake is a short line right under a long row, which looks just
like that row's overflow or its missing last cell. Pasted code with aligned comments is the
likeliest to have those, and a label in lowercase can be joined with no note in a table that was
wrapped. Two tables that share some columns, with no blank line or sentence between, can be taken for
one. Rarely, justified prose that was then wrapped is taken for a table, or a piece lines up with the
first columns as well as the rows do. It's then taken for a row, and has no note.

Ragged lines with many wide spaces and no real columns are slow: a few seconds for 500 of them.
