// ponmove LIST
import cli
import io
import system
import ./moves

// Moves ONUs between OLT ports.
data Options {
  list: cli.File,  // a CSV file with the columns serial, old_port, new_port and profile
}

Options is cli.Cli { list as "LIST" }

fn main() -> u8 {
  options = cli.read<Options>("ponmove") catch e { return cli.report(e) }
  list = moves.parse(io.read_text(options.list.path())) catch e {
    return io.report(2, "ponmove: can't use the list: {system.unquoted_line("{e}")}")
  }

  Console.print("{list.size.with_noun("move", "moves")} listed")
  0
}
