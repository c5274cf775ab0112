import ./mend

test "what can't be the rest of a row" {
  head = Shape("#  name   what it does", 0)
  expect could_follow(head, Shape(each("and more", "12.50  Sent", "-", "|"), 0))
  expect not could_follow(head, Shape(each("# and more", "...", "}", "* a new item", "-----"), 0))
  expect not could_follow(head, Shape(each("resize(80, 24)", "return 1;"), 0))
}

test "cells may be indented, and text may not" {
  head = Shape("Widget  2", 4)
  expect could_follow(head, Shape("12.50  Sent", 4))
  expect not could_follow(head, Shape("a line of its own", 4))
}

test "pasted code is left alone" {
  code = """
    // The limits.
        width  = 80;      // columns that the terminal has room for
        height = 24;      // rows, not counting the status line below
        resize(width, height, true);
        depth  = 8;       // bits
    ...
    """
  expect mend.mend(code).text == code.bytes
}
