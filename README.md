# tablemend

Puts back together the tables that email quoting and line wrapping have broken.

Build it with `stet build`, which writes tmp/main. It reads a plain-text email from a file or from
standard input, and prints it with its tables mended:

```sh
tmp/main <<'END'
> > Order  Customer           Qty    Total  Status
> > 1001   Acme Ltd             2    10.00  Not sent
> > 1002   Bolt and Sons       15   112.50
> > Backordered
> > 1003   Cogs                 1     3.00
> > Spares
> > 1004   Dynamo             120  1300.00  Held at
> > the border
> Which of these are late?
END
```
```text
> > Order  Customer           Qty    Total  Status
> > 1001   Acme Ltd             2    10.00  Not sent
> > 1002   Bolt and Sons       15   112.50  Backordered
> > 1003   Cogs                 1     3.00
> > Spares
> > 1004   Dynamo             120  1300.00  Held at the border
> Which of these are late?
tablemend: line 5 (input line 6): left alone, but could belong to the row above
```

The last line is a note, on standard error. "Spares" would have fitted on the line above, so it may
be a label. The exit code is 0 with or without notes, 2 for a wrong option or unreadable input, and
3 if the output couldn't be written.

## How it decides
It separates the messages, finds lines whose cells line up, and learns the columns and the wrap
widths from them. Then it tries each fragment at each place where it could fit, and takes the
reading that's most like the intact rows (src/costs.stet). A close call gets a note. Columns may be
set apart by spaces, tabs or borders.

One line that would only lengthen the last cell above it can't be told from a shell's prompt or an
exception in a log. If that would be a table's only join, the table is left byte for byte and the
line gets a note. So a table whose only break is inside its last cell stays broken. Two or more such
lines can still be taken for a wrap. A row that lacks its last cell or its closing border is mended
even if it's the only broken one.

A line between the rows, or right under the last, that is neither a row nor joined to one gets a
"left alone" note with its own line number, if its first word wouldn't have fitted on the line
above. The measure is the table's longest line that has a space in it. In a mended table such a line
is noted unless the row above has its last cell and room for that word. A sentence, a sign-off or a
count after the last row needs no note.

## What's proved
For every input:
- The mended text has exactly the input's bytes, in order, apart from whitespace and `>`.
- The email is divided into passages, each at one quoting level, that never span a blank line or a
  recognized boundary between messages. Recognizing those, such as "Ann wrote:", is only tested.
- Rewriting a passage keeps its last line break, and every `>` that isn't in a quotation prefix.
  That the passages are then put end to end, so that messages never run together, is only tested.
- If no repair is chosen, the mended text is the input, byte for byte.

## What's only tested
Choosing the repairs is guesswork, and so it's only tested that prose and intact tables are left
alone, that a lone line never lengthens a last cell, that rows come back aligned, and that doubtful
rows and leftover pieces are noted. So are reading and printing. The tests include made-up emails
and invoices that are wrapped up to three times, file listings, and a table of 20,000 rows.

A guess can be wrong. The usual mistake is a short line right under a long row, which looks just
like that row's overflow or its missing last cell. Pasted code with aligned comments is the
likeliest to have those. Two tables that share their first columns, with no blank line between, can
be taken for one. Rarely, a piece lines up with the first columns as well as the rows do. It's then
taken for a row, and has no note.
