# Reviews

## 2027-01-08, at d077cf1
**Tried,** with the built program:
- 42,000 drawn invoices, with and without borders and empty cells: intact, wrapped once or twice, and
  with lost marks under `--requote`. Each was compared with the table that it came from. 2,500 of the
  outputs were piped back in, and didn't change.
- 1,500 drawn monthly budgets, and about 1,000 tables with lost marks, for the repeated notes.
- 15,000 tables with control codes, invisible characters, stray borders and cuts, with and without
  `--requote`. None crashed or stalled.
- 3,400 real documents and source files. 35 were changed, each time with a note.
- By hand: command listings, ledgers, signatures, attributions, CRLF, a byte order mark, unreadable
  input and a full disk. Logs and tables of up to 100 columns and 2,700 lines took at most 8 s.

### Bugs, worst first
All three are tables that were wrapped once and then quoted. They need no option, and exit with 0.

**1. One row is joined to another, and no note names it.**
```text
> Order   Qty   Date         Customer                Tax   Email
> Debit    Credit
> A1001   906                Acme Ltd
> bob.jones@example.org   7288.51     36.40
> A1002   670   2026-02-19                       3152.81   ann@example.com
> 88.07   2066.12
> A1003    88   2026-04-01   Northwind Traders    674.41
> 2279.64     85.54
```
The right answer is four lines, of two input lines each (rule 5). At the least, a note should name the
row (rule 6). The program puts order A1001 at the end of the heading:
```text
> Order   Qty   Date         Customer                Tax   Email             Debit    Credit   A1001   906                Acme Ltd   bob.jones@example.org   7288.51     36.40
> A1002   670   2026-02-19                       3152.81   ann@example.com   88.07   2066.12
> A1003    88   2026-04-01   Northwind Traders    674.41                   2279.64     85.54
tablemend: lines 1-3 (input lines 1-8): no full row was intact, so the last columns' spacing is inferred
tablemend: lines 2-3 (input lines 5-8), 2 times: joined, but a fragment fits another column too
```
The first note is about spacing, and is also printed for tables that come out right. The second names
just the two sound rows. Of about 7,300 drawn tables with empty cells that were wrapped once, 18 had a
row joined to the heading or to another row, and in 15 no note named it. It also happens with
`--requote`. These aren't the ragged rows of README.md's limits: the table was exactly aligned.

**2. A cell that wrapped between its words is split in two, and the rest of its row moves under the
wrong headings. No note names the row.**
```text
> Order  Total  Debit  Qty  Email                  Status    Item
> Due             Tax
> A1001   5.61  70.37   57  ann@example.com        Open      Support
> plan     2027-12-06    90.62
> A1002  44.18  25.94    4  bob.jones@example.org  Refunded  Docking
> station  2027-10-14  6991.76
> A1003  60.04  59.64    7  ann@example.com        Overdue   Docking
> station  2027-06-13   490.06
```
The right answer has "Support plan" under Item, the date under Due and the amount under Tax (rule 5),
or else a note on each row (rule 6). The program puts "plan" under Due and the date under Tax:
```text
> Order  Total  Debit  Qty  Email                  Status    Item     Due             Tax
> A1001   5.61  70.37   57  ann@example.com        Open      Support  plan     2027-12-06    90.62
> A1002  44.18  25.94    4  bob.jones@example.org  Refunded  Docking  station  2027-10-14  6991.76
> A1003  60.04  59.64    7  ann@example.com        Overdue   Docking  station  2027-06-13   490.06
tablemend: line 1 (input lines 1-2): joined, but a fragment fits another column too
tablemend: lines 1-4 (input lines 1-8): no full row was intact, so the last columns' spacing is inferred
```
It can also strike one row among sound ones, with just the note about spacing. In a table of 12 orders,
all wrapped after the Customer column, one row broke inside "Northwind Traders". It came out with
"Traders" under Email, and its tax and address past the last heading. Of about 22,600 tables that were
wrapped once, 90 had a cell split in this way in a row that no note named. About 100 more had a word
under another heading in such a row, nearly all of them in tables with empty cells.

**3. A wrapped table stays broken, with no note at all.**
```text
> Order  Item          Region     Customer           Qty  Due
> Status
> A1001  USB cable     eu-west-1  Northwind Traders   47
> A1002  USB cable     eu-west-1  Northwind Traders  957  2027-05-11
> A1003  Support plan  eu-west-1  Cogs                26  2027-08-18
> Open
```
The right answer has "Status" on the heading and "Open" on the last row (rule 5), or else notes that
name them, since SPEC.md has uncertain rows noted. The program prints the input, and nothing on
standard error. README.md's measure for a "left alone" note allows the silence, but no rule forbids
these joins. It's rare: 4 of those 7,300 tables.

### Known gaps, for the owner to decide
README.md or NOTES.md names each of these. They were tried, and could hurt a user.
- **A "more than" sign is dropped with no note.** This gives `500ms`, and nothing on standard error.
  The last ticket accepted the join, but didn't say that it may be silent. Should it have a note?
  ```text
  > Host                Region     Checks  Failures  Last seen         Ping
  > web-01.example.net  eu-west-1     120         2  2026-12-01 10:00  9ms
  > web-02.example.net  eu-west-1     118         0  2026-12-01 10:01
  >500ms
  > web-03.example.net  us-east-2     120        14  2026-12-01 10:02  4ms
  ```
- **Lowercase labels change an intact table, with no note.** Here a status becomes "Not sent out of
  stock", and another "Sent today in stock":
  ```text
  Order  Customer             Qty    Total  Shipped     Carrier      Status
  1001   Acme Ltd               2    10.00  2026-01-04  DHL Express  Paid
  1002   Bolt and Sons         15   112.50  2026-01-05  Royal Mail   Not sent
  out of stock
  1003   Cogs                   1     3.00  2026-01-06  Royal Mail   Sent today
  in stock
  1004   Dynamo               120  1300.00  2026-01-07  DHL Express  Paid
  ```
- **Other intact pastes are changed, with a note.** In `df`'s output, two long device names that had
  lines of their own were added to the lines above them ("/boot /dev/mapper/…"). In code with aligned
  comments, `else` and `return verbose` were moved into the comments. A ragged table of four lines,
  with letters in every cell, came out as two.
- **With `--requote`, one-word replies become the customer's words.** Under the three rows of a table
  with no heading, "refunded", "refunded" and "cancelled" became a new column. The "requoted" note
  lists them.
- **Some wrapped tables are left with no note:** one quoted with "Ann> ", one with a no-break space
  between its `>` marks, and one of 30 equally wide columns of numbers, whose pieces line up as rows.
  In one mended table, a piece that lines up in that way was left unnamed too.

## 2027-01-08, second review, at 02875af
The code is the same as above, so those bugs are still open.

**Tried,** with the built program, where the first review didn't look:
- 26,000 drawn intact tables: unpadded ones with `|`, `printf` columns that overflow, spreadsheets
  with empty cells, headings and cells of two lines, and rows that leave out their first or last cells.
- About 10,000 tables that were cut at a fixed width, and 17,000 with a short line under the last row.
- About 12,000 with rows of totals, two tables in one passage, debits and credits, Japanese, emoji,
  no-break spaces, tabs or an indent. Many ledgers had an amount under the wrong heading, but none
  was found without a note.
- 3,500 tables, in six styles of border, whose every row lost its marks. Those with just one
  trouble got one note, unless a horizontal rule had wrapped away from its marks (see the gaps).
- 60,000 damaged threads of up to three tables and three wraps. None crashed or took over 3 s, and
  rule 15 held wherever no stray was joined.
- By hand: psql, kubectl and docker listings, box drawing, format=flowed, and logs, hex dumps and
  tables of 1,000 rows and up to 80 columns.

### Bugs, worst first
They need no option, and exit with 0. Each has the "no full row was intact" note, but that's about
spacing, and is also printed for tables that come out right.

**4. An intact Markdown table has its rows joined to each other.**
```text
> | Order | Region | Tax |
> |---|---|---|
> | A1001 | us-east-2 | 108.20 |
> | A1002 | us-east-2 | 22.13 |
> | A1003 | eu-west-1 | 873.94 |
> | A1004 | eu-west-1 | 6,939.20 |
```
Nothing was wrapped, so the right answer is the input (SPEC.md, and rule 4). The program prints:
```text
> | Order | Region | Tax |
> |---|---|---|
> | A1001 | us-east-2 | 108.20 | | A1002 | us-east-2 | 22.13 |
> | A1003 | eu-west-1 | 873.94 | | A1004 | eu-west-1 | 6,939.20 |
tablemend: lines 3-4 (input lines 3-6): no full row was intact, so the last columns' spacing is inferred
```
It's common. Of 3,040 unpadded Markdown tables, 300 were changed, and 164 of those had a joined row
that no other note named. Of 9,006 that were written as `A1001|40|Open`, with or without spaces or
outer borders, 1,287 were changed. So were 221 of 2,973 `printf` tables whose long cells push the rest
of their rows along. Rule 9 leaves out lines with a `|`, but rule 4 doesn't, and README.md's limit on
ragged rows doesn't mention them.

**5. A table that was cut at a fixed width shows wrong amounts, and no note names the rows.** This one
was cut at 72 columns, lost the spaces at the ends of its lines, and was quoted:
```text
> Order  Customer       Qty  Due              Tax  Host
> Total
> A1001  Cogs             1  2026-06-24    879.01  db-17.example.net
> 42.97
> A1002  Bolt and Sons   15  2026-12-14    794.90  web-08.example.net    8
> 45.68
> A1003  Globex           1  2026-10-15  3,085.34  cache-24.example.net  4
> 25.70
```
The totals are 845.68 and 425.70 (rule 5). At the least, NOTES.md has a row named "where the table
could as well have been cut at a fixed width". The program shows 45.68 and 25.70 under Total:
```text
> Order  Customer       Qty  Due              Tax  Host                     Total
> A1001  Cogs             1  2026-06-24    879.01  db-17.example.net        42.97
> A1002  Bolt and Sons   15  2026-12-14    794.90  web-08.example.net    8  45.68
> A1003  Globex           1  2026-10-15  3,085.34  cache-24.example.net  4  25.70
tablemend: lines 1-4 (input lines 1-8): no full row was intact, so the last columns' spacing is inferred
```
Of 3,236 tables that were cut in this way, 571 had a word or a number split in a row that no note
named. With their trailing spaces kept, 37 did, as in "202  6-12-10" for a date. One other table came
out with "Custo mer" and "Globe x", and no note at all.

**6. A line under the table takes the place of the last row's amount, and no note names the row.**
```text
> Order  Status  Item        Region      Host
> Total
> A1001  Open    Rack rails  ap-south-1  web-19.example.net
> 5,593.44
> A1002  Open    Rack rails  us-east-2   cache-19.example.net
> 468.52
> A1003  Paid    Toner       ap-south-1  db-06.example.net
> 356.47
> 07700 900123
```
The right answer has 356.47 under Total, and the phone number on its own line (rules 3 and 5), or
else a note on that row (rule 6). The program makes the amount part of the host:
```text
> Order  Status  Item        Region      Host                                Total
> A1001  Open    Rack rails  ap-south-1  web-19.example.net               5,593.44
> A1002  Open    Rack rails  us-east-2   cache-19.example.net               468.52
> A1003  Paid    Toner       ap-south-1  db-06.example.net 356.47     07700 900123
tablemend: lines 1-4 (input lines 1-9): no full row was intact, so the last columns' spacing is inferred
```
It also happens with a link, "see attached", and whole sentences in Chinese, such as
"为什么扣了两次款？" ("Why was I charged twice?"). Of 7,473 wrapped tables with one of 11 such lines,
119 took it in with no note on the row. README.md warns that a short line can pass for a row's overflow
or missing last cell, but this row already has its own.

**7. A row of totals is left in pieces in a mended table, and no note names the piece.**
```text
> Order  Date        Host                  Due         Status
> Amount
> A1001  2026-11-10  web-02.example.net    2026-11-05  Paid
> 350.00
> A1002  2026-09-22  db-24.example.net     2026-02-18  Paid
> 90.00
> A1003  2026-08-05  cache-14.example.net  2026-03-11  Paid
> 6,800.00
>                                                      Subtotal
> 7,240.00
>                                                      VAT
> 1,448.00
>                                                      Total
> 8,688.00
```
The right answer joins 7,240.00 to "Subtotal" (rule 5), or else has a "left alone" note for input line
10 (rule 8). The program mends the rows on both sides of it, and names only the two sound ones below:
```text
> Order  Date        Host                  Due         Status    Amount
> A1001  2026-11-10  web-02.example.net    2026-11-05  Paid      350.00
> A1002  2026-09-22  db-24.example.net     2026-02-18  Paid       90.00
> A1003  2026-08-05  cache-14.example.net  2026-03-11  Paid    6,800.00
>                                                      Subtotal
> 7,240.00
>                                                      VAT     1,448.00
>                                                      Total   8,688.00
tablemend: lines 1-8 (input lines 1-14): no full row was intact, so the last columns' spacing is inferred
tablemend: lines 7-8 (input lines 11-14), 2 times: joined, but these could be separate lines
```
Where the labels are further to the right, all three rows of totals can stay broken with no note.

### Known gaps, for the owner to decide
README.md or NOTES.md names each of these, or the rule that leads to it.
- **A table with a rule between its rows can still get a note for each row.** Where `fold -s -w 72`
  wraps a quoted table, each long rule leaves its `>` on a line by itself. That counts as a blank line,
  which ends a run. So a table of 40 rows got 41 notes, all worded alike, which is the last ticket's
  complaint.
- **`--requote` is slow on a wrapped spreadsheet.** With 12 columns, quoted and then wrapped at its
  spaces, 500 rows took 10 s, and 10,000 (1.1 MB) took two and a half minutes. Without the option,
  5,000 rows take under 0.1 s.
- **More wrapped tables stay broken with no note:** one with a blank line between its rows, and one
  with a title such as "--- January ---" above each row. A heading that begins with "Date:" stays in
  pieces, unnamed, above its mended rows.
- **"Refunds:" doesn't keep two tables apart.** In the second of two that shared some columns, a date
  was joined under Customer, with a note, and the last row's date was left with none.
