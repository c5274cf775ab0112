import ./mend { Mended, mend }
import ./testing/outcomes { mended }

fn left_with_note(email: Str, line: Int) -> Mended {
  note = "line {line} (input line {line}): left alone, but could belong to the row above"
  Mended { text: email.bytes, has_repairs: false, notes: [note] }
}

test "a disk's long name isn't joined to the heading" {
  listing = """
    Filesystem           1K-blocks      Used Available Use% Mounted on
    /dev/mapper/VolGroup00-LogVol00
                          18156292   3456789  13762321  21% /
    /dev/sda1               101086     12345     83522  13% /boot
    tmpfs                   517552         0    517552   0% /dev/shm
    """
  expect mend(listing) == left_with_note(listing, 2)
}

test "an exception isn't joined to its log entry" {
  log = """
    2027-01-04 10:00:01  INFO   Starting service
    2027-01-04 10:00:02  WARN   Slow response from upstream
    2027-01-04 10:00:03  ERROR  Unhandled exception while processing order
    java.lang.NullPointerException
    2027-01-04 10:00:04  INFO   Stopping
    """
  expect mend(log) == left_with_note(log, 4)
}

test "a shell's prompt isn't joined to the last file's name" {
  listing = """
    -rw-r--r--  1 root root   4096 Jan  8 04:56 config.yaml
    -rw-r--r--  1 root root    130 Jan  8 04:56 data.db
    -rw-r--r--  1 root root  22130 Jan  8 04:56 application-2027-01-08.log
    root@host:~#
    """
  expect mend(listing) == left_with_note(listing, 4)
}

test "a row that lacks its last cell is mended, even if it's the only broken one" {
  broken = """
    > Order  Customer           Qty    Total  Status
    > 1001   Acme Ltd             2    10.00  Not sent
    > 1002   Bolt and Sons       15   112.50
    > Backordered
    > 1003   Cogs                 1     3.00  Sent
    """
  expect mended(broken) == broken.replace("112.50\n> ", "112.50  ")
}

test "so is one that lacks its closing border" {
  intact = """
    | Order | Customer      |  Total | Status             |
    | 1001  | Acme Ltd      |  10.00 | Not sent           |
    | 1002  | Bolt and Sons | 112.50 | Held at the border |
    | 1003  | Cogs          |   3.00 | Sent               |
    """
  expect mended(intact.replace(" border |", each("\nborder |", " border\n|"))) == intact
}

test "so is one whose last column is a single space from its neighbor" {
  intact = """
    -rw-r--r--  1 root root   4096 Jan  8 04:56 config.yaml
    -rw-r--r--  1 root root  22130 Jan  8 04:56 application-2027-01-08.log
    -rw-r--r--  1 root root    130 Jan  8 04:56 data.db
    """
  expect mended(intact.replace(" application", "\napplication")) == intact
}

test "a phrase that every row repeats doesn't make a column for a lone line to fill" {
  intact = """
    Order  Shipped on  Qty    Total  Customer
    java.io.IOException
    1001   2027-01-04    2    10.00  Bolt and Sons
    1002   2027-01-05   15   112.50  Bolt and Sons
    """
  expect mend(intact) == left_with_note(intact, 2)
}

test "a table whose only break is inside a last cell is left, prefixes and all" {
  broken = """
    > > Order  Customer           Qty    Total  Status
    >> 1001   Acme Ltd             2    10.00  Not sent
    > > 1002   Bolt and Sons       15   112.50  {each("Held at", "Back-")}
    > > ordered
    """
  expect mend(broken) == left_with_note(broken, 4)
}

test "a listing's rows aren't joined in pairs, with the prompt as one more" {
  listing = """
    -rw-r--r--  1 root root 123456 Jan  8 04:56 application-2027-01-08.log
    drwxr-xr-x 12 root root   4096 Jan 21 04:56 backups
    -rw-r--r-- 12 root root   4096 Jan  8 04:56 data.db
    drwxr-xr-x  1 root root    130 Jan 21 04:56 a
    -rw-r--r--  1 root root  22130 Jan  8 04:56 b
    drwxr-xr-x  1 root root    130 Jan  8 04:56 c
    -rw-r--r--  2 root root  22130 Jan  8 04:56 config.yaml
    $ exit
    """
  expect mended(listing) == listing
}
