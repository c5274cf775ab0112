// Makes up emails, wraps and quotes them as mail programs do, and compares the repair with the
// original. Nothing here shares code with the mender.
import random { Rng }
import ./mend { mend }
import ./testing/drawn_tables { Style, draw_shipments, pick }
import ./testing/mailers { cut_at, wrap, wrap_at_each }

const opening: List<Text> = [
  "We went through all of the open orders again this morning.  These are the ones that are wrong:",
]

const closing: List<Text> = [
  "Could you have a look at these and let us know what is going on with them before Friday?",
  "Bob",
]

fn quoted_letter(rows: [Text], widths: [Int]) -> Text {
  letter = wrap_at_each(opening, widths) + rows + wrap_at_each(closing, widths)
  letter.map(line => "{"> ".repeat(widths.size)}{line}\n").join("")
}

fn words_by_line(text: Str) -> List<Text> {
  text.lines().map(line => line.words().list().join(" "))
}

test "an intact table and the prose around it are left alone" (seed: u32, style: Style) {
  var rng = random.new(seed)
  email = quoted_letter(draw_shipments(edit rng, style), [76, 70])
  mended = mend(email)
  expect mended.text.utf8_lossy() == email
  expect not mended.has_repairs and mended.notes == []
}

test "a sentence whose words line up with a border by chance isn't a row with a piece left over" {
  var rng = random.new(2262159624)
  expect mend(quoted_letter(draw_shipments(edit rng, :boxed), [76, 70])).notes == []
}

const odd_words: List<Text> = [
  "root@host:~#", "/dev/mapper/vg0", "java.io.IOException", "retrying", "paid", "Lost", "Killed",
  "404", "[truncated]", "$", "ls",
]

test "one line of any words never changes a table of full rows" (seed: u32, style: Style) {
  var rng = random.new(seed)
  var rows = draw_shipments(edit rng, style)
  odd_line = rng.sample(odd_words, rng.between(1, 3)).join(" ")
  rows.insert(1 + rng.below(rows.size), odd_line)
  email = quoted_letter(rows, [76])
  expect mend(email).text.utf8_lossy() == email
}

test "such a line is named if it's between rows, and had no room above" (seed: u32, style: Style) {
  var rng = random.new(seed)
  var rows = draw_shipments(edit rng, style)
  words = rng.sample(odd_words, rng.between(1, 3))
  at = 1 + rng.below(rows.size - 1)
  rows.insert(at, words.join(" "))
  longest = rows.filter(row => row.has(' ')).map(row => row.size).max() else 0
  if rows[at - 1].size + 1 + words[0].size > longest {
    notes = mend(rows.join("\n")).notes
    expect notes.any(note => note.contains("(input line {at + 1}): left alone"))
  }
}

// The mender guesses, so this holds it to a rate on a fixed set of emails.
test "nearly all wrapped tables get their rows back, and the others get a note" {
  set_time_limit(120s)
  replies = each(1, 2, 3)
  var wrong = 0
  for seed in 0..90 {
    var rng = random.new(seed)
    rows = draw_shipments(edit rng, Style.all[seed % 3])
    first_width = rng.between(68, 78)
    widths = List.filled_by(replies, reply => first_width - 4 * reply)
    original = quoted_letter(rows, widths)
    mended = mend(quoted_letter(wrap_at_each(rows, widths), widths))
    text = mended.text.utf8_lossy()
    if mended.notes.is_empty() { expect text == original }
    if words_by_line(text) != words_by_line(original) { wrong += 1 }
  }

  expect wrong <= 4 * replies
}

const scraps: List<Text> = [
  "\n",
  "\n",
  "\r\n",
  "\n> ",
  ">",
  " ",
  "  ",
  "    ",
  "\t",
  "|",
  "+",
  "---",
  "-",
  "a",
  "Word",
  "1.50",
  "\u{a0}",
  "\u{200b}",
  "東",
  "│",
  ".",
  "a rather long stretch of running text",
]

test "a damaged table never crashes the mender" (seed: u32, style: Style, damage: u8) {
  set_time_limit(120s)
  var rng = random.new(seed)
  rows = draw_shipments(edit rng, style)
  var email = wrap(rows, rng.between(30, 78)).join("\n").into_bytes()
  for _ in 0..damage / 8 {
    at = rng.below(email.size)
    email = concat([email[..at], scraps[rng.below(scraps.size)], email[at + rng.below(2)..]])
  }

  expect mend(email).text.count(byte => byte.is_letter()) == email.count(byte => byte.is_letter())
}

test "nor does any scrap in place of any line, however the table was broken" {
  set_time_limit(120s)
  var rng = random.new(1)
  var rows = draw_shipments(edit rng, each(Style.all))
  rows.truncate(4)
  broken = if each(false, true) { cut_at(rows, each(44, 50)) } else { wrap(rows, 50) }
  for at in 0..broken.size {
    for scrap in scraps {
      email = (broken[..at] + [scrap] + broken[at + 1..]).join("\n").into_bytes()
      expect mend(email).text.count(byte => byte.is_letter())
        == email.count(byte => byte.is_letter())
    }
  }
}

test "no file listing is changed, whatever the widths of its numbers" {
  set_time_limit(120s)
  for seed in 0..300 {
    var rng = random.new(seed), listing = ""
    for _ in 0..rng.between(2, 9) {
      for choices in [
        "-rw-r--r--;drwxr-xr-x",
        " 1; 2;12",
        "root root;root root;www  adm ",
        "   130;  4096; 22130;123456",
        "Jan;Jan;Dec",
        " 8;21",
        "04:56;11:07; 2025",
      ] {
        listing += pick(edit rng, choices) + " "
      }

      listing += pick(edit rng, "a;data.db;config.yaml;application-2027-01-08.log") + "\n"
    }

    listing += pick(edit rng, ";root@host:~#;$ exit;bob@web1:~$ ls -l")
    expect mend(listing).text.utf8_lossy() == listing
  }
}

const complaint = """
  We ordered the parts in March, and were told that they would arrive within two weeks. Nothing has
  come so far, although the whole amount was taken from our account on the same day. When I called
  your office, nobody could find the order or explain what had happened to it. Our own customers are
  waiting, so we need either a firm delivery date or a complete refund before the end of this month.
  Otherwise we will have to look for another supplier.
  """

// Spreads the missing spaces over the line's gaps, starting from any of them.
fn justify(edit rng: Rng, line: Str, width: Int) -> Text {
  var words: List<Text> = line.words().map(word => "{word}")
  first = rng.below(words.size)
  for extra in 0..width - line.size { words[(first + extra) % (words.size - 1)] += " " }
  words.join(" ")
}

test "no paragraph is changed, whether it's justified or has extra spaces" {
  set_time_limit(120s)
  is_justified = each(false, true)
  for seed in 0..300 {
    var rng = random.new(seed), typed = ""
    for word in complaint.words() {
      typed += word + (if not is_justified and rng.below(6) == 0 { "  " } else { " " })
    }

    width = rng.between(60, 76)
    var paragraph = wrap([typed.trim_end()], width)
    if is_justified {
      for at in 0..paragraph.size - 1 { paragraph[at] = justify(edit rng, paragraph[at], width) }
    }

    email = wrap(paragraph, rng.between(56, 80)).join("\n")
    expect mend(email).text.utf8_lossy() == email
  }
}
