# Reviews

## 2027-01-08, at d077cf1
**Tried,** with the built program:
- 42,000 drawn invoices, with and without borders and empty cells: intact, wrapped once or twice, and
  with lost marks under `--requote`. Each was compared with the table that it came from. 2,500 of the
  outputs were piped back in, and didn't change.
- 1,500 drawn monthly budgets, and about 1,000 tables with lost marks, for the repeated notes.
- 15,000 tables with control codes, invisible characters, stray borders and cuts, with and without
  `--requote`. None crashed or stalled.
- 3,400 real documents and source files. 35 were changed, each time with a note.
- By hand: command listings, ledgers, signatures, attributions, CRLF, a byte order mark, unreadable
  input and a full disk. Logs and tables of up to 100 columns and 2,700 lines took at most 8 s.

### Bugs, worst first
All three are tables that were wrapped once and then quoted. They need no option, and exit with 0.

**1. One row is joined to another, and no note names it.**
```text
> Order   Qty   Date         Customer                Tax   Email
> Debit    Credit
> A1001   906                Acme Ltd
> bob.jones@example.org   7288.51     36.40
> A1002   670   2026-02-19                       3152.81   ann@example.com
> 88.07   2066.12
> A1003    88   2026-04-01   Northwind Traders    674.41
> 2279.64     85.54
```
The right answer is four lines, of two input lines each (rule 5). At the least, a note should name the
row (rule 6). The program puts order A1001 at the end of the heading:
```text
> Order   Qty   Date         Customer                Tax   Email             Debit    Credit   A1001   906                Acme Ltd   bob.jones@example.org   7288.51     36.40
> A1002   670   2026-02-19                       3152.81   ann@example.com   88.07   2066.12
> A1003    88   2026-04-01   Northwind Traders    674.41                   2279.64     85.54
tablemend: lines 1-3 (input lines 1-8): no full row was intact, so the last columns' spacing is inferred
tablemend: lines 2-3 (input lines 5-8), 2 times: joined, but a fragment fits another column too
```
The first note is about spacing, and is also printed for tables that come out right. The second names
just the two sound rows. Of about 7,300 drawn tables with empty cells that were wrapped once, 18 had a
row joined to the heading or to another row, and in 15 no note named it. It also happens with
`--requote`. These aren't the ragged rows of README.md's limits: the table was exactly aligned.

**2. A cell that wrapped between its words is split in two, and the rest of its row moves under the
wrong headings. No note names the row.**
```text
> Order  Total  Debit  Qty  Email                  Status    Item
> Due             Tax
> A1001   5.61  70.37   57  ann@example.com        Open      Support
> plan     2027-12-06    90.62
> A1002  44.18  25.94    4  bob.jones@example.org  Refunded  Docking
> station  2027-10-14  6991.76
> A1003  60.04  59.64    7  ann@example.com        Overdue   Docking
> station  2027-06-13   490.06
```
The right answer has "Support plan" under Item, the date under Due and the amount under Tax (rule 5),
or else a note on each row (rule 6). The program puts "plan" under Due and the date under Tax:
```text
> Order  Total  Debit  Qty  Email                  Status    Item     Due             Tax
> A1001   5.61  70.37   57  ann@example.com        Open      Support  plan     2027-12-06    90.62
> A1002  44.18  25.94    4  bob.jones@example.org  Refunded  Docking  station  2027-10-14  6991.76
> A1003  60.04  59.64    7  ann@example.com        Overdue   Docking  station  2027-06-13   490.06
tablemend: line 1 (input lines 1-2): joined, but a fragment fits another column too
tablemend: lines 1-4 (input lines 1-8): no full row was intact, so the last columns' spacing is inferred
```
It can also strike one row among sound ones, with just the note about spacing. In a table of 12 orders,
all wrapped after the Customer column, one row broke inside "Northwind Traders". It came out with
"Traders" under Email, and its tax and address past the last heading. Of about 22,600 tables that were
wrapped once, 90 had a cell split in this way in a row that no note named. About 100 more had a word
under another heading in such a row, nearly all of them in tables with empty cells.

**3. A wrapped table stays broken, with no note at all.**
```text
> Order  Item          Region     Customer           Qty  Due
> Status
> A1001  USB cable     eu-west-1  Northwind Traders   47
> A1002  USB cable     eu-west-1  Northwind Traders  957  2027-05-11
> A1003  Support plan  eu-west-1  Cogs                26  2027-08-18
> Open
```
The right answer has "Status" on the heading and "Open" on the last row (rule 5), or else notes that
name them, since SPEC.md has uncertain rows noted. The program prints the input, and nothing on
standard error. README.md's measure for a "left alone" note allows the silence, but no rule forbids
these joins. It's rare: 4 of those 7,300 tables.

### Known gaps, for the owner to decide
README.md or NOTES.md names each of these. They were tried, and could hurt a user.
- **A "more than" sign is dropped with no note.** This gives `500ms`, and nothing on standard error.
  The last ticket accepted the join, but didn't say that it may be silent. Should it have a note?
  ```text
  > Host                Region     Checks  Failures  Last seen         Ping
  > web-01.example.net  eu-west-1     120         2  2026-12-01 10:00  9ms
  > web-02.example.net  eu-west-1     118         0  2026-12-01 10:01
  >500ms
  > web-03.example.net  us-east-2     120        14  2026-12-01 10:02  4ms
  ```
- **Lowercase labels change an intact table, with no note.** Here a status becomes "Not sent out of
  stock", and another "Sent today in stock":
  ```text
  Order  Customer             Qty    Total  Shipped     Carrier      Status
  1001   Acme Ltd               2    10.00  2026-01-04  DHL Express  Paid
  1002   Bolt and Sons         15   112.50  2026-01-05  Royal Mail   Not sent
  out of stock
  1003   Cogs                   1     3.00  2026-01-06  Royal Mail   Sent today
  in stock
  1004   Dynamo               120  1300.00  2026-01-07  DHL Express  Paid
  ```
- **Other intact pastes are changed, with a note.** In `df`'s output, two long device names that had
  lines of their own were added to the lines above them ("/boot /dev/mapper/…"). In code with aligned
  comments, `else` and `return verbose` were moved into the comments. A ragged table of four lines,
  with letters in every cell, came out as two.
- **With `--requote`, one-word replies become the customer's words.** Under the three rows of a table
  with no heading, "refunded", "refunded" and "cancelled" became a new column. The "requoted" note
  lists them.
- **Some wrapped tables are left with no note:** one quoted with "Ann> ", one with a no-break space
  between its `>` marks, and one of 30 equally wide columns of numbers, whose pieces line up as rows.
  In one mended table, a piece that lines up in that way was left unnamed too.
