# Notes

## Rules that must always hold
README.md and the comments refer to these by number.

1. Nothing that anyone wrote is lost, added or reordered. Only whitespace, line breaks and
   quotation prefixes change.
2. One person's words never end up on another's line: fragments from different messages are never
   joined, and every word stays at its quoting level. The one exception is rule 10.
3. Ordinary prose, and a table that's already intact, come out exactly as they went in. A table is
   intact, padded or not, if all its lines apart from horizontal rules have equally many `|`, at
   least one, and are alike in whether they begin with one and whether they end with one. Such a
   table has no note about its rows.
4. A wrapped row comes back on one line, with its cells under the columns of the intact rows, unless
   rule 6, 8, 9 or 10 forbids it.
5. When a row could as well be read another way, it's *named*. That takes any note but "no full row
   was intact" and "requoted", which sound tables get too. A joined row is always named if:
   - It comes out with more cells than its table's heading.
   - It may have lost a "more than" sign: it has a space after its last `>`, and takes a piece that
     has a digit right after its own. The note says so, beside any other.
   - Two of its words were run together, unless its table's cut shows (rule 15). In a table that's
     taken for cut, the note says that it's "unclear whether the break was inside a word".
6. A table is never changed on the strength of one line that would only lengthen a last cell.
7. When a table is mended and one of its rows is left in pieces, a note names the piece that was
   left, unless that looks like a whole row.
8. Whole rows are never joined to each other, however ragged their columns. Three neighboring lines
   with no `|` are whole rows if they have equally many cells, at least three, counting any two
   spaces as a gap; the same cells have a letter in each, and some cells have one and some don't;
   and their first words all have a digit, or none does. None of the three is joined to the line
   above it or noted as a piece, though one may take its own overflow.
9. A remark between a table's rows, or under the last, comes out exactly as it went in. Under the
   last row it ends the table. A remark is a single-spaced line that has two or more words and ends
   in `?`, or else has three or more, begins with a capital, has a lowercase word, and ends in `.`,
   `!` or `:`. The one exception is a table where most rows end in one of those four marks.
10. A word changes level only with `--requote`, and only when a stray joins an unfinished row above
    it that's quoted more deeply. A *stray* is a line with fewer `>` marks than a table's rows, that
    lies between them or runs on from the last.
    - A row is unfinished until its pieces reach the table's closing border or, where there's none,
      its last column, which is the mended heading's if it has one.
    - A stray is never joined if it's a remark, in any table, or if it lacks the space that its row
      has after the last `>`.
    - At least two rows of a table take a stray, counting the heading, or none does.
11. A stray that isn't joined comes out byte for byte, and nothing is joined to it. If none is
    joined, `--requote` changes nothing, except that no note says to try it.
12. Every line whose level changed is listed in its table's one "requoted" note, and has no "left
    alone" note. No such note's range covers it, even in a run.
13. A *run* of two or more notes with the same wording is one note. It stands where the first stood,
    and gives their lines and how many they were, so the counts add up to the number of notes that
    there would be without runs. A table whose every row has the same trouble gets one note about
    it, unless rule 12 forbids it. "Requoted" and "no full row" notes are never in a run.
14. A line with a letter or a digit is never joined to a horizontal rule.
15. A cut at a fixed width *shows* if a broken line kept a trailing space, a piece begins with a
    space, a horizontal rule runs on in the next line, a title is split, or a number is split beside
    its point or comma. If it doesn't, and every piece, counting the heading's, would only lengthen
    the last cell above it, the table isn't taken for cut.

## Other rules

### Messages and prefixes
- A quotation prefix is all the `>` marks that begin a line, however they're spaced. So a fragment
  that itself begins with `>` counts as quoted more deeply, and isn't joined. Nor is one that looks
  like the end of a message, such as "--". Either usually has a note, but the first has none if one
  of the four lines above it is quoted at least as deeply.
- At one quoting level, a message ends at a header such as "From:", an attribution such as "Ann
  wrote:", a title between dashes, a signature's "--", or a line that's quoted by name ("Ann> "). In
  any language, a single-spaced line with an address or a time is an attribution if it ends in ":".
- Where only some lines have a space after their last `>`, it counts as part of the prefix in just
  the tables whose rows line up better that way. So `> 99` above `>100` keeps its space.
- In a mended table, every row's prefix is spelled like the first row's. A sentence or a label
  between the rows keeps its own.
- Widths are columns on a screen, with a tab stop every eight. Bytes that aren't UTF-8 take one
  column each.

### Tables and their rows
- A table takes at least two lines that line up. Lines of mostly lowercase words with evenly sized
  gaps are prose, unless their wide gaps line up on about three lines.
- A table ends at a blank line, where its message is interrupted, and after more than eight lines
  that aren't rows. It also ends at a new heading that follows a sentence, or has the first word of
  its own and one more. The very same heading ends it only after a sentence.
- Up to eight fragments are joined to one row. When joining and not joining are equally likely, the
  lines stay apart.
- A row with empty cells is never joined to the line above if it keeps to the columns and has one
  more sign: a code like the first column's, three cells with such a date or a gap for an empty one,
  another row's overflow right above it, or the table's first digit.
- With or without a heading, a table's lines of two or more cells are all rows if they keep to the
  same columns, and each column holds words alone or numbers alone. The exception is a table where
  about every other line is short, with equally many cells.
- A whole sentence never lengthens a cell, and a date or a code like the first column's isn't moved
  to a column that has none like it. Either can still follow a word such as "for".
- In rule 3, a table with `|` has at least two rows, and may have sentences among them. Up to eight
  lines with no `|` don't end it, unless other bars follow, with a heading or after a sentence. If
  it has one such line for every three rows, or fewer, its rows still aren't joined to each other or
  noted as pieces. They can then take such a line, unless they begin and end with `|`.
- In rule 8, a letter is one of any alphabet, and a no-break space is a space.
- In rule 9, a lowercase word is one that begins with a lowercase letter. "Most rows" leaves out the
  heading, looks past a closing border, and takes at least two. What looks like a remark counts as a
  row's ending only if the row lacks a cell without it, or could run on into it. So sentences under
  most rows can be joined if those rows lack their last cell or the table has no heading, and so can
  lowercase questions under nearly every row.
- In rule 14, a horizontal rule isn't joined to a row either, even a cut cell such as "---".

### Under the last row
- A sentence, a sign-off or a count such as "(3 rows)" is never joined there, and needs no note.
  Capitalized words with a full stop, such as "Inc.", aren't joined either, but are noted like any
  other line that's left over.
- One capitalized word, such as "Bob", is a sign-off only if nothing else in the table is left over
  and the last row looks finished: it has its last cell, and that is a number or a border, or ends
  as an earlier row's does. Any other name can get a note.
- Once a fragment has given the last row its last cell, a line under it can't push that aside. If
  the line looks like another row's last cell, that takes a row with no empty cell past the break,
  whose last is like the others in its column. Nor does such a line lengthen an amount, a date or a
  code, in a column with no phrases.

### Strays
- With `--requote`, a table is read as if its strays had their marks, and then each row stops at its
  first stray that's refused. One that's left doesn't end the table, and is noted like any other
  line.
- Each table takes strays or doesn't, whatever the others do. What follows a table is mended at its
  own level, in spite of rule 11: a new heading, another table, or the lines after a remark under
  the last row.
- In rule 10, the first row is a heading unless one of its cells is a number or its first word has a
  digit. A table that opens with a border closes with its last one, unless some line runs across
  that.

### Cuts at a fixed width
- Unless rule 15 forbids it, a table that was cut goes back exactly, even without its trailing
  spaces, if three or more rows were cut and every cell then lines up under a title. Without those
  spaces, the halves of a word are joined if a rule runs across the cut, or their column holds
  amounts, dates or codes, with no note unless rule 5 asks for one. Otherwise the rows are named,
  and the halves stay apart unless a title was split or the table would be out of order.
- In rule 15, a space that every line of the table has after its `>` marks doesn't begin a piece. A
  rule runs on if it's split inside a stroke, and not just wrapped at a gap.
- A title is split if the heading breaks at the width, inside what reads as one word with no digit,
  such as "Stat" and "us" or "STAT" and "US". It isn't if every row's first line ends in a number,
  some row has no piece, and another's piece has a letter, as with "Total" above the label
  "hardware".

### When a joined row is named
Beside the cases of rule 5, a row is named if:
- A line is joined to the end of its last cell, and doesn't plainly run on. It does that if it
  begins with a lowercase word, no intact row's last cell is just the words before it, and some
  piece in the table adds a cell, is repeated or is tied on by a word such as "for".
- It reaches a last column that only some rows have, and that could be a set of labels.
- It takes a piece that has some of the signs of a row with empty cells, or it's the heading and
  takes a digit.
- It's the last row, and takes a cell that's unlike the other rows' last ones.
- A word that could carry on the cell before it is made a cell that doesn't suit its column: any
  word among numbers, or one in lowercase unless the whole column is, and has a title.
- Its break may have been inside a word: after a hyphen, or where the table could as well have been
  cut at a fixed width. In a cut table whose prefixes differ, that includes a fragment with a space
  after its last `>`, which could have been between two words.

In rule 5, borders part cells or, where there are none, a tab or any two spaces. A heading is a line
of two or more cells with no digit, or a table's first row if its first word has none. It holds at
its quoting level, past any replies, until a blank line, a boundary or another table's heading.

### When a line that's left is noted
- A line between the rows, or right under the last, that is neither a row nor joined to one gets a
  "left alone" note if its first word wouldn't have fitted on the line above. The measure is the
  table's longest line that has a space in it. In a mended table it's noted unless the row above has
  its last cell and room for that word.
- A remark can have such a note, where it could be the rest of a row. Under the last row of a table
  that wasn't mended, that takes a close call.
- Three or more neighboring lines with equally many tabs inside them, at least one, get no such
  note. Nor does a sentence right above or below them, unless something in their passage was mended.

### Runs of notes
- A run goes from row to row, and a note about a piece is about the row above it. Horizontal rules,
  labels and remarks aren't rows. A run ends at a row with no note, a blank line, a boundary between
  messages, or a line with no note that's more than eight below its row. With none of those between
  them, two tables can share a run.
- A run passes over rows that lack its trouble only if each has a note, or a run, that lies wholly
  inside the gap. So notes about scattered rows stay apart.
