// tablemend [FILE]
import cli
import io
import ./mend

// Prints an email with the tables that quoting and wrapping broke put back together. Rows that
// remain uncertain are noted on standard error.
data Options {
  file: cli.FileOrDash?,  // the email, as plain text (default: standard input)
  requote: Bool,          // also join a row's overflow that lost some or all of its > marks
}

Options is cli.Cli { file as "FILE" }

fn main() -> u8 {
  // Success means that just the mended email was printed. `--help` quits inside `cli.read`.
  claim if result == 0 {
    last cli.read<Options> returned chosen
      and last io.Reader.read_all returned input
      and io.printed() == mend.mend(input, chosen.requote).text
  }

  // Nor was any note lost.
  claim if result == 0 { Stderr.write never returned :failed(_) }

  options = cli.read<Options>("tablemend") catch e { return cli.report(e) }
  email = io.reader_or_stdin(options.file?.path()).read_all() catch e {
    return io.report(2, "tablemend: {e}")
  }

  mended = mend.mend(email, options.requote)
  io.write_stdout(mended.text) catch e {
    return io.report(3, "tablemend: the output is incomplete: {e}")
  }

  for note in mended.notes {
    if Stderr.write("tablemend: {note}\n") is not :done { return 3 }
  }

  0
}
