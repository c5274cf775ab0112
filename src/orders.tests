// Draws tables of orders, with their columns in any order and some cells empty. Nothing here shares
// code with the mender.
import random { Rng }

// Each # in a value stands for any digit.
table Field | heading: Str | is_numeric: Bool | values: Str {
  order     | "Order"      | false            | "A1###"
  due       | "Due"        | false            | "2026-10-1#;2027-02-0#"
  customer  | "Customer"   | false            | "Cogs;Globex;Acme Ltd;Bolt and Sons;Northwind Traders"
  host      | "Host"       | false            | "db-##.example.net;web-##.example.net;cache-##.example.net"
  item      | "Item"       | false            | "Toner;USB cable;Support plan;Docking station;Toner cartridge black"
  email     | "Email"      | false            | "ann@example.com;bob.jones@example.org"
  region    | "Region"     | false            | "eu-west-#;us-east-#;ap-south-#"
  quantity  | "Qty"        | true             | "#;##;###"
  tax       | "Tax"        | true             | "#.##;##.##;###.##"
  total     | "Total"      | true             | "##.##;###.##;#,###.##"
  status    | "Status"     | false            | "Open;Paid;Overdue;Refund requested"
}

// The first row is the heading.
pub data Orders { is_numeric: List<Bool>, rows: List<List<Text>> }

// A row always has its first cell.
pub fn draw_orders(
  edit rng: Rng,
  columns: Int,
  percent_empty: Int = 0,
  most_rows: Int = 9,
) -> Orders {
  fields = [Field.order] + rng.sample(Field.all[1..], columns - 1)
  var rows: List<List<Text>> = [fields.map(field => copy field.heading)]
  for _ in 0..rng.between(3, most_rows) {
    rows.push(fields.map(field => {
      is_empty = field is not :order and rng.below(100) < percent_empty
      if is_empty { "" } else { draw_value(edit rng, field) }
    }))
  }

  Orders { is_numeric: fields.map(field => field.is_numeric), rows }
}

fn draw_value(edit rng: Rng, field: Field) -> Text {
  values = field.values.split(';').list()
  var value = ""
  for c in values[rng.below(values.size)].chars {
    if c == '#' { value.add_int(1 + rng.below(9)) } else { value.push_char(c) }
  }

  value
}

pub fn Orders.padded(self) -> List<List<Text>> {
  var rows = copy @rows
  for at, is_numeric in @is_numeric {
    width = rows.map(row => row[at].size).max() else 0
    for edit row in rows {
      row[at] = if is_numeric { row[at].pad_start(width) } else { row[at].pad_end(width) }
    }
  }

  rows
}

pub fn Orders.aligned(self) -> List<Text> {
  @padded().map(row => {
    line = row.join("  ")
    copy line.trim_end()
  })
}

pub type Ruling = unruled | underlined | solid | database

// A rule goes right under the heading.
pub fn Orders.ruled(self, ruling: Ruling) -> List<Text> {
  padded = @padded()
  dashes = padded[0].map(title => "-".repeat(title.size))
  var rows = if ruling is :database {
    padded.map(row => " " + row.join(" | ").trim_end())
  } else {
    @aligned()
  }

  match ruling {
    :unruled => {}
    :underlined => rows.insert(1, dashes.join("  "))
    :solid => rows.insert(1, dashes.join("--"))
    :database => rows.insert(1, "-{dashes.join("-+-")}-")
  }

  rows
}

// Draws until the last column is one of these.
pub fn draw_orders_ending_in(edit rng: Rng, titles: [Str]) -> Orders {
  loop {
    orders = draw_orders(edit rng, rng.between(4, 7), most_rows: 6)
    if titles.any(title => orders.rows[0].last() == title) { return orders }
  }
}

// Draws until some row is too wide.
pub fn draw_wide_table(
  edit rng: Rng,
  width: Int,
  percent_empty: Int = 0,
  most_rows: Int = 9,
) -> List<Text> {
  loop {
    rows = draw_orders(edit rng, rng.between(5, 9), percent_empty, most_rows).aligned()
    if rows.any(row => row.size > width) { return rows }
  }
}

pub const lines_under: List<Text> = [
  "07700 900123",
  "https://example.com/tickets/4411",
  "see attached",
  "为什么扣了两次款？",
  "Ref 88213",
]
