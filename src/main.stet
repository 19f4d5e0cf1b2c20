// board: one progress board for nested, parallel scripts.
import cli

// Combines progress reports from nested, parallel scripts.
data Options is cli.Cli {}

fn main() -> u8 {
  _ = cli.read<Options>("board") catch e { return cli.report(e) }
  0
}
