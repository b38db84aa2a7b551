// edition COMMAND FOLDER
//
// Reads the command line, and turns each failure into a message and an exit code.
import cli
import io
import ./commands
import ./desk { Desk }
import ./plan

// Runs a newspaper edition's production steps, and recovers them after a crash.
data Options { command: Command }

type Command =
  | check(folder: cli.File)  // read FOLDER/plan, and list its steps

Options is cli.Cli { command as "COMMAND" }

fn desk_at(folder: cli.File) -> Desk { Desk { folder: folder.path() } }

fn carry_out(command: Command) -> u8 {
  match command {
    :check(folder) => commands.check(desk_at(folder))
  }
}

fn main() -> u8 {
  options = cli.read<Options>("edition") catch e { return cli.report(e) }
  carry_out(options.command) catch e {
    match e {
      plan.Mistake(mistake) => io.report(2, "edition: plan, {mistake}")
      io.Error(error) => io.report(4, "edition: {error}")
    }
  }
}
