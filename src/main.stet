// The only module that uses ports. It reads whole lines, and prints whole lines.
import cli
import io
import ./commands
import ./help
import ./house { House }
import ./screens

// The Parrot Boarding House: send other people's parrots home saying what they said before.
data Options {
  seed: Int?,  // play the same season again
}

Options is cli.Cli { seed as "--seed N" }

fn print_lines(lines: [Text]) {
  for line in lines { Console.print(line) }
}

fn play(seed: Int) {
  var house = House(seed), input = io.stdin()
  print_lines(help.welcome(seed) + screens.morning(house))
  while input.read_line() is some(line) {
    reply = commands.respond(edit house, line)
    print_lines(reply.lines)
    if reply.is_last { return }
  }

  print_lines(screens.closing(house))
}

fn main() -> u8 {
  options = cli.read<Options>("parrots") catch e { return cli.report(e) }
  play(options.seed else Random.below(1_000_000)) catch e { return io.report(1, "parrots: {e}") }
  0
}
