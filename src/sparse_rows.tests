import random
import ./mend { mend }
import ./testing/drawn_tables { draw_orders }
import ./testing/mailers { quoted }
import ./testing/outcomes { cells_of }
import ./testing/read_notes { read_note }

test "an inline reply doesn't damage an intact table with empty cells" {
  email = """
    > Customer             Host                  Qty   Price     Total
    > -------------------  --------------------  ---  ------  --------
    > Initech Europe GmbH                        250          8,097.09
    refunded today
    > Wingtip                                    250  446.18  4,919.04
    > Fabrikam Inc         db-02.example.net       2
    > Tailspin Toys        web-25.example.net      2
    > Tailspin Toys                                   303.81  7,064.34
    > Fabrikam Inc         cache-20.example.net               1,697.41
    > Northwind Traders    cache-21.example.net    1  425.85  5,154.65
    > Contoso              web-24.example.net      2  248.65  3,387.59

    > > Invoice     Date          Price      Total   Status
    > > ---------   ----------   ------   --------   -------------------
    > > INV-92374   2026-10-12   797.82   4,063.67   Damaged in transit
    > > INV-37689                110.07              Damaged in transit
    > > INV-67199   2026-05-02   489.56   9,022.47   Damaged in transit
    > refunded today
    > > INV-41582   2026-05-15    56.35              Paid
    > > INV-58569   2026-12-18   816.29   1,769.18   OK
    > > INV-36219   2026-11-01                       Paid
    > > INV-66079   2026-03-01   528.82   8,460.92   Waiting for courier
    > > INV-54618   2026-05-25   978.04   5,503.55   Charged twice
    > > INV-65869   2026-12-22   548.99              Overdue
    > > INV-20479   2026-07-06   634.53   1,575.39   Charged twice
    > > ok
    > > INV-10472   2026-07-21    11.54   6,116.03   Paid
    """
  mended = mend(email)
  expect mended.text.utf8_lossy() == email
  expect mended.notes.map(note => read_note(note).input_lines) == [[3, 4], [17, 18]]
}

// The mender guesses, so this holds it to a fixed set of tables.
test "an intact table is untouched by a reply under any row, and only the reply has a note" {
  set_time_limit(120s)
  has_codes = each(false, true)
  for seed in 0..150 {
    var rng = random.new(seed)
    var drawn = draw_orders(edit rng, rng.between(5, 8), percent_empty: 30)
    if not has_codes {
      for at in 1..drawn.rows.size { drawn.rows[at][0] = ["Cogs", "Globex", "Ann"][rng.below(3)] }
    }

    rows = drawn.aligned()

    // A row with just one cell could be a fragment, with or without a reply.
    if rows.any(row => cells_of(row).size < 2) { continue }
    for above in 1..=rows.size {
      email = "{quoted(rows[..above])}refunded today\n{quoted(rows[above..])}"
      mended = mend(email)
      expect mended.text.utf8_lossy() == email
      expect mended.notes.all(note => read_note(note).input_lines == [above, above + 1])
    }
  }
}
