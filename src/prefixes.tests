import ./mend { mend }
import ./testing/outcomes { mended }

test "a table is mended, though only some lines have a space after their marks" {
  broken = """
    > | Invoice   | Host                 | Item                  | Qty |
    > Total |
    >|-----------|----------------------|-----------------------|-----|----------|
    >| INV-29057 | web-36.example.net   | Keyboard UK           |  12 |
    >8,706.95 |
    >| INV-72265 | web-15.example.net   | Toner cartridge black |  40 |
    > 3,878.19 |
    >| INV-14198 | cache-32.example.net | USB-C cable 2m        |   5 |
    > 4,304.17 |

    """
  expect mended(broken) == """
    > | Invoice   | Host                 | Item                  | Qty |    Total |
    > |-----------|----------------------|-----------------------|-----|----------|
    > | INV-29057 | web-36.example.net   | Keyboard UK           |  12 | 8,706.95 |
    > | INV-72265 | web-15.example.net   | Toner cartridge black |  40 | 3,878.19 |
    > | INV-14198 | cache-32.example.net | USB-C cable 2m        |   5 | 4,304.17 |

    """
}

const mixed = """
  >Order  Customer           Qty    Total  Status
  > 1001   Acme Ltd             2    10.00  Sent
  > Was it really?
  > 1002   Bolt and Sons       15   112.50
  > Backordered
  """

test "the rows are spelled like the first, and a remark isn't" {
  expect mended(mixed) == mixed.replace("> 100", ">100").replace("\n> Back", "  Back")
}

test "each table of a passage is measured in its own way" {
  numbered = """
    > No  Host                 Address         Rack  Port
    > 99  mail.example.com     10.0.0.1        A     25
    >100  www.example.com      10.0.0.2        B
    >65000
    """
  expect mended(numbered) == numbered.replace("B\n>", "B     ")
  (first, second) = each((mixed, numbered), (numbered, mixed))
  expect mended("{first}\n> And these too:\n{second}")
    == "{mended(first)}\n> And these too:\n{mended(second)}"
}

test "a cut row is named if its prefix may have taken the space between two words" {
  notes = mend("""
    > Order  Customer          Total  Status of it
    > em
    >1001   Acme Ltd          10.00  Held back by
    > customs
    >1002   Bolt and Sons    112.50  Lost at sea{" "}
    >in May
    """).notes
  expect notes.any(
    note => note.starts_with("lines 1-2 (input lines 1-4), 2 times: ")
      and note.ends_with("inside a word")
  )
}
