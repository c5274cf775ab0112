import ./mend

test "what can't be the rest of a row" {
  head = Shape("#  name   what it does", 0)
  expect could_follow(head, Shape(each("and more", "12.50  Sent", "-", "|"), 0))
  expect not could_follow(head, Shape(each("# and more", "...", "}", "* a new item", "-----"), 0))
  expect not could_follow(head, Shape(each("resize(80, 24)", "return 1;"), 0))
}

test "cells may be indented, and text may not" {
  head = Shape("Widget  2", 4)
  expect could_follow(head, Shape("12.50  Sent", 4))
  expect not could_follow(head, Shape("a line of its own", 4))
}

test "pasted code is left alone" {
  code = """
    // The limits.
        width  = 80;      // columns that the terminal has room for
        height = 24;      // rows, not counting the status line below
        resize(width, height, true);
        depth  = 8;       // bits
    ...
    """
  expect mend.mend(code).text == code.bytes
}

test "rows match if each cell shares an edge with the one above" {
  above = Shape("Widget    2  Sent", 0)
  expect are_matching_rows(above, Shape("Nut     120  Lost at sea", 0))
  expect not are_matching_rows(above, Shape(each("Nut     120", "Nut     12   Lost", "Nut"), 0))
  expect not are_matching_rows(Shape("plain text", 0), Shape("plain text", 0))
}

test "the rows of a narrow table aren't joined to fill the columns of a wide one" {
  intact = """
    Invoice     Date         Customer            Host                Qty   Status
    INV-85759   2026-02-03   Northwind Traders   db-65.example.net   283   Refund requested
    INV-99347   2026-10-12   Wingtip             db-75.example.net     9   Paid
    Order      Qty  Status
    ORD-43986    3  Not received
    ORD-82292   71  Refund requested
    """
  expect mend.mend(intact).text.utf8_lossy() == intact
}

test "a spreadsheet's rows aren't joined in pairs, though its tabs don't line up" {
  sheet = """
    Total\tStatus\tInvoice\tPrice\tQty
    4,836.45\tOverdue\tINV-71153\t889.14\t47
    412.49\tRefund requested\tINV-66563\t18.71\t2
    1,411.65\tOverdue\tINV-85494\t199.99\t7
    363.68\tDamaged in transit\tINV-18699\t85.44\t519
    """
  expect mend.mend(sheet).text.utf8_lossy() == sheet
}

test "nor are those of a narrow spreadsheet, a sentence away from a wide one" {
  sheets = """
    Invoice\tCustomer\tItem\tQty\tPrice\tTotal
    INV-54817\tFabrikam Inc\t27in monitor\t16\t38.19\t7,214.48
    INV-89932\tGlobex\tRack rails\t233\t867.64\t473.75
    INV-18711\tTailspin Toys\tToner cartridge black\t259\t65.73\t9,372.63
    INV-31942\tContoso\tKeyboard UK\t173\t49.42\t324.89
    And here are the rest:
    Invoice\tPrice\tTotal
    INV-51181\t85.35\t619.55
    INV-69178\t48.38\t911.27
    INV-62795\t181.51\t3,959.73
    INV-62282\t667.38\t3,239.94
    """
  expect mend.mend(sheets).text.utf8_lossy() == sheets
}
