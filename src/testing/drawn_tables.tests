// Draws tables like those that customers paste. Nothing here shares code with the mender.
//
// Many tests hold the mender to the tables that fixed seeds give. Those change with a field's
// values, the order of a list of fields, or the order in which things are drawn.
import random { Rng }

// Each # in a value stands for any digit.
pub table Field  | heading: Str | is_numeric: Bool | values: Str {
  invoice        | "Invoice"    | false            | "INV-#####"
  order          | "Order"      | false            | "A1###"
  lettered_order | "Order"      | false            | "A-1001;B-2040;C-3977;D-4125"
  date           | "Date"       | false            | "2026-10-1#;2026-02-0#"
  ship_date      | "Date"       | false            | "2027-01-04;2027-03-19;2027-11-30"
  due            | "Due"        | false            | "2026-10-1#;2027-02-0#"
  payer          | "Customer"   | false            | "Globex;Wingtip;Tailspin Toys;Bolt and Sons;Initech Europe GmbH"
  buyer          | "Customer"   | false            | "Cogs;Globex;Acme Ltd;Bolt and Sons;Northwind Traders"
  consignee      | "Customer"   | false            | "Acme Ltd;Bolt and Sons;Cogs Inc.;Dynamo;Eastern Trading Co"
  host           | "Host"       | false            | "db-##.example.net;web-##.example.net;cache-##.example.net"
  uneven_host    | "Host"       | false            | "db1;web-frontend-2;mail.example.com"
  billed_item    | "Item"       | false            | "SSD 2TB;Rack rails;27in monitor;Docking station;Toner cartridge black"
  ordered_item   | "Item"       | false            | "Toner;USB cable;Support plan;Docking station;Toner cartridge black"
  email          | "Email"      | false            | "ann@example.com;bob.jones@example.org"
  region         | "Region"     | false            | "eu-west-#;us-east-#;ap-south-#"
  quantity       | "Qty"        | true             | "#;##;###"
  bulk_quantity  | "Qty"        | true             | "1;7;15;42;380;2500"
  price          | "Price"      | true             | "##.##;###.##"
  unit_price     | "Unit price" | true             | "0.99;3.50;12.00;480.25;19999.00"
  tax            | "Tax"        | true             | "#.##;##.##;###.##"
  invoice_total  | "Total"      | true             | "###.##;#,###.##"
  order_total    | "Total"      | true             | "##.##;###.##;#,###.##"
  invoice_status | "Status"     | false            | "OK;Paid;Overdue;Waiting for courier;Damaged in transit;Refund requested"
  order_status   | "Status"     | false            | "Open;Paid;Overdue;Refund requested"
  ship_status    | "Status"     | false            | "Open;Shipped;Backordered;Lost"
  remarks        | "Remarks"    | false            | "paid;no answer;stops after page two;waiting on parts from abroad"
}

pub const invoice_fields: List<Field> = [
  :invoice,
  :date,
  :payer,
  :host,
  :billed_item,
  :quantity,
  :price,
  :invoice_total,
  :invoice_status,
]

const order_fields: List<Field> = [
  :order,
  :due,
  :buyer,
  :host,
  :ordered_item,
  :email,
  :region,
  :quantity,
  :tax,
  :order_total,
  :order_status,
]

const shipment_fields: List<Field> = [
  :lettered_order,
  :consignee,
  :bulk_quantity,
  :unit_price,
  :ship_date,
  :ship_status,
  :uneven_host,
  :remarks,
]

// The choices are parted by semicolons.
pub fn pick(edit rng: Rng, choices: Str) -> Text {
  values = choices.split(';').list()
  values[rng.below(values.size)]
}

pub fn draw_value(edit rng: Rng, field: Field) -> Text {
  pattern = pick(edit rng, field.values)
  var value = ""
  for c in pattern.chars {
    if c == '#' { value.add_int(1 + rng.below(9)) } else { value.push_char(c) }
  }

  value
}

// The first row is the heading.
pub data DrawnTable { is_numeric: List<Bool>, rows: List<List<Text>> }

// A row always has its first cell.
pub fn draw_orders(
  edit rng: Rng,
  columns: Int,
  percent_empty: Int = 0,
  most_rows: Int = 9,
) -> DrawnTable {
  fields = order_fields[..1] + rng.sample(order_fields[1..], columns - 1)
  var drawn = heading_for(fields)
  for _ in 0..rng.between(3, most_rows) {
    drawn.rows.push(fields.map(field => {
      is_empty = field is not :order and rng.below(100) < percent_empty
      if is_empty { "" } else { draw_value(edit rng, field) }
    }))
  }

  drawn
}

fn heading_for(fields: [Field]) -> DrawnTable {
  DrawnTable {
    is_numeric: fields.map(field => field.is_numeric),
    rows: [fields.map(field => copy field.heading)],
  }
}

// Draws orders until the last column is one of these.
pub fn draw_orders_ending_in(edit rng: Rng, titles: [Str]) -> DrawnTable {
  loop {
    orders = draw_orders(edit rng, rng.between(4, 7), most_rows: 6)
    if titles.any(title => orders.rows[0].last() == title) { return orders }
  }
}

// Draws orders until some row is too wide.
pub fn draw_wide_table(
  edit rng: Rng,
  width: Int,
  percent_empty: Int = 0,
  most_rows: Int = 9,
) -> List<Text> {
  loop {
    rows = draw_orders(edit rng, rng.between(5, 9), percent_empty, most_rows).aligned()
    if rows.any(row => row.size > width) { return rows }
  }
}

// Every table begins with Invoice and ends with Status.
pub fn draw_invoices(edit rng: Rng, least_gutter: Int = 2) -> List<Text> {
  var drawn = DrawnTable { is_numeric: [], rows: List.filled(rng.between(4, 13), List<Text>()) }
  gutter = least_gutter + rng.below(2)
  for field in invoice_fields {
    if field is not :invoice | :invoice_status and rng.below(4) == 0 { continue }
    drawn.is_numeric.push(field.is_numeric)
    drawn.rows[0].push(field.heading)
    for at in 1..drawn.rows.size { drawn.rows[at].push(draw_value(edit rng, field)) }
  }

  drawn.aligned(gutter)
}

pub type Style = plain | underlined | boxed

// Any column may come first.
pub fn draw_shipments(edit rng: Rng, style: Style) -> List<Text> {
  fields = rng.sample(shipment_fields, rng.between(5, 8))
  var drawn = heading_for(fields)
  for _ in 0..rng.between(3, 8) {
    drawn.rows.push(fields.map(field => draw_value(edit rng, field)))
  }

  match style {
    :plain => drawn.aligned()
    :underlined => drawn.ruled(:underlined)
    :boxed => drawn.boxed()
  }
}

pub fn DrawnTable.padded(self) -> List<List<Text>> {
  var rows = copy @rows
  for at, is_numeric in @is_numeric {
    width = rows.map(row => row[at].size).max() else 0
    for edit row in rows {
      row[at] = if is_numeric { row[at].pad_start(width) } else { row[at].pad_end(width) }
    }
  }

  rows
}

pub fn DrawnTable.aligned(self, gutter: Int = 2) -> List<Text> {
  @padded().map(row => {
    line = row.join(" ".repeat(gutter))
    copy line.trim_end()
  })
}

pub type Ruling = unruled | underlined | solid | database

// A rule goes right under the heading.
pub fn DrawnTable.ruled(self, ruling: Ruling) -> List<Text> {
  padded = @padded()
  dashes = dashes_under(padded[0])
  var rows = if ruling is :database {
    padded.map(row => " " + row.join(" | ").trim_end())
  } else {
    @aligned()
  }

  match ruling {
    :unruled => {}
    :underlined => rows.insert(1, dashes.join("  "))
    :solid => rows.insert(1, dashes.join("--"))
    :database => rows.insert(1, "-{dashes.join("-+-")}-")
  }

  rows
}

fn DrawnTable.boxed(self) -> List<Text> {
  padded = @padded()
  rule: List<Text> = ["+-{dashes_under(padded[0]).join("-+-")}-+"]
  rows = padded.map(row => "| {row.join(" | ")} |")
  rule + rows[..1] + rule + rows[1..] + rule
}

fn dashes_under(cells: [Text]) -> List<Text> { cells.map(cell => "-".repeat(cell.size)) }

// What a customer might write right under a table.
pub const lines_under: List<Text> = [
  "07700 900123",
  "https://example.com/tickets/4411",
  "see attached",
  "为什么扣了两次款？",
  "Ref 88213",
]
