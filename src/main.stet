// shell-rooms [OPTIONS]
//
// Grows a shell, and prints the date on which each chamber closed.
import cli
import time { Date }
import ./calendar { Calendar }
import ./life { Life }
import ./shell { Shell }

const name = "shell-rooms"

// Grows a coiled shell, and lists its chambers.
data Options {
  // seasons that repeat from the hatching date, in weeks (w) or months (m)
  calendar: Text = "rich:8m,lean:4m",
  // the day that the animal hatches
  hatched: Date = Date { year: 2020, month: 3, day: 1 },
}

Options is cli.Cli {
  calendar as "--calendar SEASONS", hatched as "--hatched DATE"
}

fn chamber_list(shell: Shell) -> Text {
  var list = "chamber  closed      season  volume (ml)\n"
  for chamber in shell.chambers {
    number = "{chamber.number}".pad_start(7)
    milliliters = (F64(chamber.end - chamber.start) / 1e6).to_fixed(3).pad_start(13)
    list.add("{number}  {chamber.closed}  {chamber.season.name}  {milliliters}\n")
  }

  list
}

fn main() -> u8 {
  options = cli.read<Options>(name) catch e { return cli.report(e) }
  calendar = Calendar.parse(options.calendar)
    else return cli.report(cli.invalid(name, "--calendar must be like rich:8m,lean:6w"))
  life = Life { calendar, hatched: options.hatched, heaviness: 250 }
  adult = life.adult() catch _ {
    return cli.report(cli.invalid(name, "--hatched is too late to grow up by the year 9999"))
  }

  Console.print(chamber_list(adult).trim_end())
  0
}
