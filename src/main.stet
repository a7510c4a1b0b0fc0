// The command line. `serve` runs the daemon, and every other command sends it one request.
import cli
import io
import settings
import system
import ./changes { Effect, Hundredths, Percent, Scope }
import ./client
import ./daemon
import ./menu { Money, Name, Price }
import ./protocol { Cancellation, Draft, Preview, Publication, Question, Request, Withdrawal }
import ./refusal { Refusal, refuse }
import ./register_command { RegisterCommand }
import ./server
import ./store
import ./strays
import ./times { WrittenHours }
import ./updater

claim never uses programs except [updater.Updater.update_registers]
claim never uses ProcessControl except [strays.Mark.kill_if_marked]

// There's one way to change the book, so the claims along it cover every edit.
claim never uses store.Latest.replace except [store.commit]
claim never uses store.log_edit except [store.commit]
claim never uses store.commit except [store.update]
claim never uses store.update except [server.Server.serve_client]

// Layers a branch's timed price and availability changes over head office's menu.
data Options {
  dir: cli.File?,  // the daemon's folder, if it isn't in $MENU_DIR
  command: Command,
}

type Command =
  | serve(Serve)                      // run the daemon
  | publish(file: cli.File, Publish)  // replace head office's menu with a CSV file
  | withdraw(item: Name, Signed)      // stop an item's sale until head office offers it again
  // take a share, such as 20%, or an amount off head office's price
  | discount(amount: Text, Terms)
  | price(price: Price, Terms)  // charge this price
  | sold_out(Terms)             // stop selling
  | available(Terms)            // keep selling, despite a wider or older sold-out
  | cancel(id: Int, Signed)     // end a change now, or remove a waiting menu
  | changes                     // list the changes that aren't over, and the waiting menus
  | preview(At)                 // print the menu
  | explain(item: Name?, At)    // say why an item, or each item, has its price and availability
  | status                      // say whether the registers are up to date

data Serve {
  run: cli.Setting,        // the program that updates the registers
  timeout: Timeout = 30s,  // how long it may take
  head_office_user: u32?,  // the user id that may publish or withdraw, if it isn't the daemon's own
}

type Timeout = Duration where it > 0s, "has to be above zero"

data Publish {
  from: Text?,  // when it takes over, if not now: 14:00, 2027-03-01T14:00 or 90m
  by: Name,     // who is doing this
}

data Terms {
  item: Name?,      // the change is for this item
  category: Name?,  // or for this category
  all: Bool,        // or for the whole menu
  from: Text?,      // when it starts, if not now: 14:00, 2027-03-01T14:00 or 90m
  until: Text?,     // when it ends
  hours: Text?,     // only between these times of day: 11:30-14:00
  days: Text?,      // only on these days: mon-fri or sat,sun
  by: Name,         // its author
}

data At {
  at: Text?,  // a future time, if not now: 14:00, 2027-03-01T14:00 or 90m
}

data Signed {
  by: Name,  // who is doing this
}

Options is cli.Cli { dir as "--dir FOLDER", command as "COMMAND" }

Serve is cli.Cli {
  run as "--run PROGRAM"
  timeout as "--timeout DURATION"
  head_office_user as "--head-office-user UID"
}

Publish is cli.Cli { from as "--from TIME", by as "--by NAME" }

Signed is cli.Cli { by as "--by NAME" }

At is cli.Cli { at as "--at TIME" }

Terms is cli.Cli {
  item as "--item NAME"
  category as "--category NAME"
  from as "--from TIME"
  until as "--until TIME"
  hours as "--hours HOURS"
  days as "--days DAYS"
  by as "--by NAME"
}

fn Terms.scope(self) -> Scope {
  match (@item, @category, @all) {
    (some(name), none, false) => :item(name)
    (none, some(name), false) => :category(name)
    (none, none, true) => :all
    else => fail refuse("a change needs just one of --item, --category and --all")
  }
}

fn Terms.request(self, effect: Effect) -> Request {
  when = WrittenHours { from: @from, until: @until, hours: @hours, days: @days }
  :add(Draft { scope: @scope(), effect, when, author: @by })
}

fn read_discount(text: Str) -> Effect? {
  if text.strip_suffix("%") is some(number) {
    return :percent_off(try Percent.of(try Hundredths.read(number)))
  }

  :amount_off(try Price.of(try Money.read(text)))
}

fn run(folder: Path, command: Command) -> u8 {
  request: Request = match command {
    :serve(options) => {
      register_command = RegisterCommand { program: options.run, timeout: options.timeout }
      daemon.run(folder, register_command, options.head_office_user.map(user => Int(user)))
      return 0
    }
    :publish(file, options) => :publish(Publication {
      menu: menu.parse_csv(io.read_text(file.path())),
      from: options.from,
      author: options.by,
    })
    :withdraw(item, signed) => :withdraw(Withdrawal { item, author: signed.by })
    :discount(amount, terms) => terms.request(
      read_discount(amount)
        else fail refuse("a discount is a share up to 100%, or an amount such as 1.50")
    )
    :price(price, terms) => terms.request(:price(price))
    :sold_out(terms) => terms.request(:sold_out)
    :available(terms) => terms.request(:available)
    :cancel(id, signed) => :cancel(Cancellation { id, author: signed.by })
    :status => :status
    :changes => :changes
    :preview(options) => :preview(Preview { at: options.at })
    :explain(item, options) => :explain(Question { item, at: options.at })
  }

  match client.ask(folder, request) {
    :done(text) => Console.print(text)
    :refused(reason) => fail refuse(reason)
    :failed(reason) => return report(3, "{reason}. Check whether the request took effect")
  }

  0
}

fn report(exit_code: u8, message: Str) -> u8 {
  io.report(exit_code, "menu: {system.unquoted_line(message)}")
}

fn main() -> u8 {
  options = cli.read<Options>("menu", reject_repeats: true) catch e { return cli.report(e) }

  // `reject_repeats` leaves flags out. In a List<Bool>, --help would say that one can be repeated.
  if Env.args().count(argument => argument == "--all") > 1 {
    return cli.report(cli.invalid("menu", "--all was given twice"))
  }

  folder = options.dir?.path()
    else settings.path("MENU_DIR")
    else return report(2, "name the daemon's folder with --dir or MENU_DIR")

  run(folder, options.command) catch e {
    if e is Refusal(refusal) { report(1, refusal.reason) } else { report(3, "{e}") }
  }
}
