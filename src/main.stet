// The command line. `serve` runs the daemon, and every other command sends it one request.
import cli
import io
import settings
import system
import ./client
import ./daemon
import ./menu { Name }
import ./protocol { Publication, Request }
import ./refusal { Refusal, refuse }

// Layers a branch's timed price and availability changes over head office's menu.
data Options {
  dir: cli.File?,  // the daemon's folder, if it isn't in $MENU_DIR
  command: Command,
}

type Command =
  | serve(Serve)                     // run the daemon
  | publish(file: cli.File, Signed)  // replace head office's menu with a CSV file

data Serve {
  head_office_user: u32?,  // the user id that may publish, if it isn't the daemon's own
}

data Signed {
  by: Name,  // who is doing this
}

Options is cli.Cli { dir as "--dir FOLDER", command as "COMMAND" }
Serve is cli.Cli { head_office_user as "--head-office-user UID" }
Signed is cli.Cli { by as "--by NAME" }

fn run(folder: Path, command: Command) -> u8 {
  request: Request = match command {
    :serve(options) => {
      daemon.run(folder, options.head_office_user.map(user => Int(user)))
      return 0
    }
    :publish(file, signed) =>
      :publish(Publication { menu: menu.parse_csv(io.read_text(file.path())), author: signed.by })
  }

  match client.ask(folder, request) {
    :done(text) => Console.print(text)
    :refused(reason) => fail refuse(reason)
    :failed(reason) => return report(3, "{reason}. Check whether the request took effect")
  }

  0
}

fn report(exit_code: u8, message: Str) -> u8 {
  io.report(exit_code, "menu: {system.unquoted_line(message)}")
}

fn main() -> u8 {
  options = cli.read<Options>("menu") catch e { return cli.report(e) }
  folder = options.dir?.path()
    else settings.path("MENU_DIR")
    else return report(2, "name the daemon's folder with --dir or MENU_DIR")

  run(folder, options.command) catch e {
    if e is Refusal(refusal) { report(1, refusal.reason) } else { report(3, "{e}") }
  }
}
