// The command line. Each command is a process of its own, and any number may share an archive.
import cli
import io
import system
import ./archive

// Cuts, combines and publishes oral histories, and takes back what a narrator withdraws.
data Options { archive: cli.File, command: Command }

type Command =
  | init  // make the archive

Options is cli.Cli { archive as "ARCHIVE", command as "COMMAND" }

fn run(root: Path, command: Command) {
  match command {
    :init => archive.create(root)
  }
}

fn report(exit_code: u8, message: Str) -> u8 {
  io.report(exit_code, "narrator: {system.unquoted_line(message)}")
}

fn main() -> u8 {
  options = cli.read<Options>("narrator") catch e { return cli.report(e) }
  run(options.archive.path(), options.command) catch e { return report(1, e.unquoted()) }

  0
}
