# tablemend

Customers paste aligned tables into emails. A few replies later, the rows have been wrapped and
littered with `>` marks. tablemend is a command that puts those rows back together. It changes only
whitespace, line breaks and quotation marks, and it tells you which rows it's unsure of.

## Running it
Build it with `stet build`, which writes tmp/main. That reads a plain-text email from a file, as in
`tmp/main mail.txt`, or else from standard input. It prints the email with its tables mended:

```sh
tmp/main <<'END'
> > Order  Customer           Qty    Total  Status
> > 1001   Acme Ltd             2    10.00  Not sent
> > 1002   Bolt and Sons       15   112.50
> > Backordered
> > 1003   Cogs                 1     3.00
> > Spares
> > 1004   Dynamo             120  1300.00  Held at
> > the border
> Which of these are late?
END
```
```text
> > Order  Customer           Qty    Total  Status
> > 1001   Acme Ltd             2    10.00  Not sent
> > 1002   Bolt and Sons       15   112.50  Backordered
> > 1003   Cogs                 1     3.00
> > Spares
> > 1004   Dynamo             120  1300.00  Held at the border
> Which of these are late?
tablemend: line 5 (input line 6): left alone, but could belong to the row above
```

The last line is a *note*, which goes to standard error and names a line that you should check. Here
"Spares" would have fitted on the line above, so it may be a label, and it was left where it was. A
note gives the line's number in the output first, and then its number in the input.

The exit code is 0 with or without notes. It's 2 for a wrong option or unreadable input, and 3 if
the output or a note couldn't be written.

### Overflow that lost its marks
Many mail programs add `> ` first and wrap afterwards, so the rest of a row has fewer marks than the
row. Such a line is called a *stray*. It can look just like an inline reply, so it's only joined if
you pass `--requote`. Without that, its note ends in "(try --requote)", unless the table is a
spreadsheet or an intact one with `|`.

```sh
tmp/main --requote <<'END'
> Invoice    Date        Customer           Item              Total
Status
> INV-10001  2026-01-04  Acme Ltd           Docking station  120.00  Paid
> INV-10002  2026-02-04  Contoso            Toner cartridge   99.00
Charged twice
refunded today
> INV-10003  2026-03-04  Northwind Traders  Support plan     900.00
Refund requested
END
```
```text
> Invoice    Date        Customer           Item              Total  Status
> INV-10001  2026-01-04  Acme Ltd           Docking station  120.00  Paid
> INV-10002  2026-02-04  Contoso            Toner cartridge   99.00  Charged twice
refunded today
> INV-10003  2026-03-04  Northwind Traders  Support plan     900.00  Refund requested
tablemend: lines 1-5 (input lines 1-8): requoted input lines 2, 5, 8
tablemend: line 4 (input line 6): left alone, but could belong to the row above
```

"refunded today" stays, since the row above it already has its last cell. A stray also stays if it's
a question or a sentence, if it begins like `>500ms`, or if no other row of its table takes one.

### Repeated notes
Where row after row has the same trouble, the notes are gathered into a *run*. One note then gives
all their lines, and says how many notes it stands for:

```sh
tmp/main <<'END'
> Host                  Region      Checks   Failures   Last seen          Latency
> web-01.example.net    eu-west-1      120          2   2026-12-01 10:00      80ms
> web-02.example.net    eu-west-1      118          0   2026-12-01 10:01
> 500ms
> web-03.example.net    us-east-2      120         14   2026-12-01 10:02
> 340ms
> web-04.example.net    us-east-2      119          1   2026-12-01 10:03
> 95ms
END
```
```text
> Host                  Region      Checks   Failures   Last seen          Latency
> web-01.example.net    eu-west-1      120          2   2026-12-01 10:00      80ms
> web-02.example.net    eu-west-1      118          0   2026-12-01 10:01     500ms
> web-03.example.net    us-east-2      120         14   2026-12-01 10:02     340ms
> web-04.example.net    us-east-2      119          1   2026-12-01 10:03      95ms
tablemend: lines 3-5 (input lines 3-8), 3 times: joined by alignment alone, since no wrap width explains the break
```

A row with no note ends a run, so every row in a run's range is worth checking. If a run is about
three or more pieces that were left, with other lines between them, its note ends in a list such as
"(at input lines 2, 4, 6)".

## How it decides
It separates the messages, finds lines whose cells line up, and learns the columns and the wrap
widths from them. Columns may be set apart by spaces, tabs or borders. Then it tries each piece at
each place where it could fit, and takes the reading that's most like the intact rows. A close call
gets a note.

Some gateways don't wrap at spaces, but *cut* every long line at one width, even inside a word. The
tool puts such pieces back where they were. It says that a cut *shows* if there's a plain sign of
it, such as a split title or a piece that begins with a space.

Two kinds of line are never joined to the line above, wherever they would fit:
- *Whole rows* are three neighboring lines with the same kinds of cells, as in a log with unpadded
  fields or a table that was lined up by eye.
- A *remark* is a question or a sentence among the rows. The exception is a table whose rows mostly
  end as sentences do, such as one of error messages.

NOTES.md has the exact rules.

## Limits
Choosing a repair is guesswork, and a guess can be wrong. A row is *named* if it has any note but
"no full row was intact" and "requoted", which sound tables get too.

### A table can be changed with no note
- A short line right under a long row looks just like the rest of that row. Pasted code with aligned
  comments is the likeliest to have such lines.
- Labels that are indented by one space can be added to the rows above them, since a cut in a gap
  looks the same.
- A label in lowercase can be joined in a table that was wrapped, and one such as "in stock" even in
  an intact table. A label that's taken for a row's empty last cell is noted only if it's a close
  call.
- A lowercase word right under a title that ends at the width, as in "Item" and "name", passes for a
  split title. The table is then taken for cut, and its labels or wrapped words can be joined.
- Intact `printf` columns that overflow can have their rows joined. So can other ragged rows that
  aren't whole rows by rule 8: if there are only two, or all their cells have letters, or none does.
- A short line under the table can lengthen the last row's last cell, or fill it if it was empty.
  The row is then named, unless the line begins with a lowercase word or looks like the other rows'
  last cells.
- A row that has only its first cell looks like a piece, so it can be noted or joined as one. A
  reply with as many marks as the table can be taken for the empty cell above it.
- A wrapped row's empty cells leave no trace, so its other cells can land a column off. That's noted
  only where it's a close call. With no heading and no code in the first column, a row with many
  empty cells can be joined to the one above, though rarely with no note.
- In a table with no heading, a cell that wrapped before a capital, as in "Acme" and "Ltd", can be
  split in two. If the table was cut and lost its trailing spaces, a split number can pass for two
  cells.
- A table that was cut inside its last column doesn't go back exactly unless the cut shows. A date
  such as "2026-10-1" and "5" stays in pieces or gets a space, though usually with a note.
- Under a row that's quoted once, the `>` of `>500ms` can't be told from a prefix. The line stays as
  it is if the table takes strays and all its rows have a space after their marks. Elsewhere it can
  be joined as `500ms`, without its sign. A note then says that the `>` may have meant "more than",
  if the row has a space after its own marks.
- Two tables that share some columns, with no blank line or sentence between them, can be taken for
  one. Rarely, justified prose that was then wrapped is taken for a table.
- Wrapped spreadsheet rows aren't reliably mended.

### A table can stay broken with no note
- A small wrapped table can stay broken. So can one with blank lines or titles, such as
  "--- January ---", between its rows. A wrapped row with no neighbors is always left.
- In a mended table, a "Subtotal" row's amount can be left on its own line, unnamed.
- A piece that looks like a whole row, or lines up with the first columns as well as the rows do,
  can be taken for a row.
- Where every row's second half lines up under its first, the table is taken to have two lines to a
  record. One whose every row broke into halves with the same `|` bars passes for intact.
- Where nearby rows each have a piece such as `> >90 days`, only the first gets a note.
- Only `>` is a quotation mark. A table that's quoted by name ("Ann> ") is left as it is, and so is
  a spaced table that's quoted with `| `. A `|` before a piece is never removed.
- Lines are joined and never split, so rows that were run together into a paragraph stay that way.
- MIME, quoted-printable and HTML aren't decoded.

### A table can be wrong, with a note
- One line that would only lengthen the last cell above it can't be told from a shell's prompt or an
  exception in a log. So a table whose only break is inside its last cell stays broken, though a row
  that lacks its last cell or its closing border is mended. Two or more such lines can be taken for
  a wrap, and a row is then named if its last piece could be a label, as "Credit notes" could.
- With `--requote`, a short reply under an unfinished row, or under the rows of a table with no
  heading, can be taken for a cell. Rarely, a row's overflow is put a column too early, which leaves
  the row unfinished for the reply under it. So check the lines that the "requoted" note lists.
- A stray that only lengthens an unbordered last cell stays where it is.
- Where a table was cut and lost its trailing spaces, "monit" and "or" look just like "Docking" and
  "station". Unless the cut shows, and a split title, a rule or a column of amounts, dates or codes
  settles it, the row is named, and may keep a space in its word.
- A wrapped table can pass for a cut one if its last title wrapped too. "872.01 USD" then comes out
  as `872.01USD`, with a note that it's "unclear whether the break was inside a word".

### It can be noisy or slow
- A ruled table that `fold -s` wrapped can get a note for each row.
- `--requote` takes several seconds on a wrapped spreadsheet of 500 rows.
- Ragged lines with many wide spaces and no real columns take a few seconds for 500 of them, unless
  they're whole rows.

## What's proved
The statements below are proved for every email on which the tool finishes. They limit what a repair
can do, but they don't say that it's right. The numbers are those of the rules in NOTES.md.

Tables, rows, columns, cells, sentences, remarks and the boundaries between messages, such as "Ann
wrote:", are those that the tool found. Finding them is only tested. A *passage* is a stretch of
lines at one quoting level, with no blank line or boundary in it. With `--requote`, it also has the
strays of a table that takes some, and choosing where it then ends is only tested.

### The email
- **Nothing is lost (1).** The command prints exactly the input's bytes, in order, apart from
  whitespace and the `>` marks that begin a line. So the `>` of `a -> b` stays, but that of a line
  such as `>500ms` can go. It's only tested that a join has a note if it could split a word.
- **Messages stay apart (2).** Lines of different passages are never joined. Without `--requote`,
  every word stays at its quoting level.
- **Only a joined stray changes level (10).** It joins a row above it that's quoted more deeply, and
  that hasn't yet reached one of the table's columns or borders. It's only tested that this is the
  closing border, or the heading's last column. A reply can be taken for such a stray.
- **Some strays are always refused (10, 11).** None is joined if it's a remark, if it lacks its
  row's space after the last `>`, or if no other row of its table takes one. A stray that's left in
  the table's passage comes out byte for byte, and nothing is joined to it. It's only tested that
  the option changes nothing if no stray is joined (11).
- **Some prose and some intact tables are always left alone (3):**
  - An email that comes out with as many lines as it had is unchanged, byte for byte.
  - What becomes of a passage depends on its own lines alone, whatever is mended elsewhere.
  - A passage is unchanged if no line has two cells. That includes any whose lines all have a
    letter, and are single-spaced printable ASCII with no `|`.
  - Three neighboring lines with the same cells in the same columns are never joined to each other.
    A passage that's all such lines is unchanged.
  - A passage is unchanged if it has three or more lines, and they all have equally many tabs inside
    them, at least one, as a spreadsheet's rows do.
  - A passage is unchanged if it's one intact table with `|`, of two or more rows. Such a table is
    also untouched among other lines, but finding it there is only tested.
  - A table's joins stay within eight lines of its rows, and never take a sentence, a sign-off or a
    count from above its first row or under its last.
  - A line that takes no part in a join can only have its prefix respelled, and only inside a table
    that had a row joined.
- **Whole rows stay apart (8).** Where three neighboring lines of a passage have the same kinds of
  cells, as rule 8 defines that, none is joined to the line above it. This doesn't protect rows that
  have wrapped pieces between them.
- **A remark is untouched (9).** It keeps its own line and its prefix. If it's under a table's last
  row, that table joins nothing below it. That leaves out the tables whose rows end as sentences do,
  and the eight lines on each side of them.
- **Nothing is written on a horizontal rule (14).** No row is made of both a rule and another line
  that has a letter or a digit. For those outside ASCII, that's only tested.
- **No table is changed for one line that only lengthens a last cell (6).** After a number, a word
  that lines up with one in every other row counts as a new cell, as a listing's file name does.

### The notes
A *doubt* is the tool's finding that some lines need a note.

- **Every doubt within a passage has a note (5),** with its wording. The note gives just the doubt's
  input lines, or else is a run that covers them. "Requoted" and "no full row" notes are never runs.
- **Each line that changed level is listed in a "requoted" note (12).** It's only tested that a
  table has one such note, with the right ranges and no other lines.
- **A piece that's left has a "left alone" note (7).** That's for the lines between a mended table's
  rows, and the one right under the last, within the passage. It leaves out:
  - a line that lines up as a row, looks like a whole row or a spreadsheet's, has the same `|` bars
    as the rest of its table, or is a horizontal rule
  - a line under a full row that had room for its first word
  - under the last row, prose, a new heading and a single capitalized word
- **Within a passage, some lines are never doubted as pieces (3, 8, 12):** a whole row, a requoted
  line, a line of an intact table with `|`, and any of three neighboring lines with equally many
  tabs. A run's range can still cover one, though it's tested not to cover a requoted line. It's
  only tested that a table with `|` has no other note about its rows.
- **A row that may have lost a "more than" sign has a note that says so (5).** That's any row with a
  space after its last `>` that takes a piece with a digit right after its own.
- **A row in which two words were run together is named (5),** unless its table's cut was found to
  show. That's any join with no space, except at a border or in a rule. Telling whether a cut shows
  is only tested, as are the note's wording and that a table whose pieces add no cell isn't taken
  for cut without that (15).
- **Gathering doubts into runs loses none (13).** The runs' counts add up to the number of doubts.
  Every row in a run's range has some doubt, though it may be one with other wording.
- **If a note can't be written, the exit code isn't 0.**

The claims are on `main` (src/main.stet), `mend` (src/mend.stet), `plan_repairs` (src/repairs.stet)
and `find_runs` (src/runs.stet), in the terms of src/writing.stet and src/rules.stet.

## What's only tested
Beside the exceptions above, these things are only tested:
- Wrapped rows come back aligned (4), behind any mix of prefixes.
- Other prose and other intact tables are left alone (3), such as a table with labels or empty
  cells.
- A doubtful row is seen to be doubtful, and a joined row with more cells than its heading is named
  (5).
- A piece outside its row's passage is noted. That includes every note that says "(try --requote)".
- Repeated notes are gathered at all (13), each run is printed once, and a run lists its pieces
  where its range doesn't name them.
- The notes come in order, with the right line numbers for the output.
- The input is read rightly, and the tool neither crashes nor hangs.

The tests draw thousands of tables. They wrap them up to three times, cut them or quote them first,
add labels, remarks, replies and empty cells, and check the result row by row. They also try file
listings, spreadsheets, justified prose and ragged tables. test/run.sh runs the built program on
tables of 20,000 rows and a log of 8,000 entries. The helpers that the tests share are in
src/testing.

To check all of this, run `stet prove --thorough` and then `stet test --thorough --scripts`.
