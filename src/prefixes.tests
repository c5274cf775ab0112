import ./mend { mend }

fn mended(email: Str) -> Text { mend(email).text.utf8_lossy() }

test "a table is mended, though only some lines have a space after their marks" {
  broken = """
    > | Invoice   | Host                 | Item                  | Qty |
    > Total |
    >|-----------|----------------------|-----------------------|-----|----------|
    >| INV-29057 | web-36.example.net   | Keyboard UK           |  12 |
    >8,706.95 |
    >| INV-72265 | web-15.example.net   | Toner cartridge black |  40 |
    > 3,878.19 |
    >| INV-14198 | cache-32.example.net | USB-C cable 2m        |   5 |
    > 4,304.17 |

    """
  expect mended(broken) == """
    > | Invoice   | Host                 | Item                  | Qty |    Total |
    > |-----------|----------------------|-----------------------|-----|----------|
    > | INV-29057 | web-36.example.net   | Keyboard UK           |  12 | 8,706.95 |
    > | INV-72265 | web-15.example.net   | Toner cartridge black |  40 | 3,878.19 |
    > | INV-14198 | cache-32.example.net | USB-C cable 2m        |   5 | 4,304.17 |

    """
}
