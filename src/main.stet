// Reads the command line and the files that it names, and prints the result.
import cli
import io
import ./alphabet { Alphabet }
import ./limits { Limit, Limits, Sizes }
import ./packing { Carrier }
import ./split

// Counts the paid parts of text messages.
data Options {
  basic_single: Limit = limits.standard.basic.single,      // units in a basic message of one part
  basic_multi: Limit = limits.standard.basic.multi,        // units in each part of a longer one
  unicode_single: Limit = limits.standard.unicode.single,  // units in a Unicode message of one part
  unicode_multi: Limit = limits.standard.unicode.multi,    // units in each part of a longer one
  command: Command,
}
  where basic_multi <= basic_single, "--basic-multi is above --basic-single",
    unicode_multi <= unicode_single, "--unicode-multi is above --unicode-single"

type Command =
  | split  // pack the message on standard input, and show its parts

Options is cli.Cli { command as "COMMAND" }

fn Options.limits(self) -> Limits {
  Limits {
    basic: Sizes { single: @basic_single, multi: @basic_multi },
    unicode: Sizes { single: @unicode_single, multi: @unicode_multi },
  }
}

type NotUtf8 {}

fn run(options: Options) -> Text {
  carrier = Carrier { alphabet: Alphabet.load(), limits: options.limits() }
  match options.command {
    :split => split.describe(carrier, io.read_stdin().into_text() else fail NotUtf8 {})
  }
}

fn main() -> u8 {
  options = cli.read<Options>("parts") catch e { return cli.report(e) }
  output = run(options) catch e {
    return match e {
      NotUtf8(_) => io.report(2, "parts: the message isn't UTF-8")
      io.Error(reason) => io.report(2, "parts: {reason}")
    }
  }

  io.with_stdout(add => add(output)) catch e {
    return io.report(3, "parts: the output is incomplete: {e}")
  }

  0
}
