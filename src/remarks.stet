// A customer's remarks among a table's rows belong to no row, however well they would fit.
import ./shapes { Shape }

pub fn is_remark(line: Shape) -> Bool {
  if not ends_in_mark(line.text) or line.text.contains("  ") or line.text.has('\t') { return false }
  word_count = line.text.words().count()
  if line.text.ends_with("?") { return word_count >= 2 }
  word_count >= 3
    and line.words[0].kind is :capital
    and line.words.any(word => word.kind is :lowercase)
}

fn ends_in_mark(text: [u8]) -> Bool { text.last() is some('.' | '?' | '!' | ':') }
