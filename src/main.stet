import cli

// Starts a radio telescope's recording commands when their targets are high enough.
data Options is cli.Cli {}

fn main() -> u8 {
  _ = cli.read<Options>("startime") catch e { return cli.report(e) }
  0
}
