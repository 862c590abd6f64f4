// The command line.
import cli
import random
import ./invent

// Keeps a catalog of stars in a folder, and finds the brightest ones near a target.
// Angles are in degrees, and a lower magnitude is brighter.
type Command =
  | invent(count: Size, Invent)  // print made-up stars

data Invent {
  seed: Int = 1,  // the same seed gives the same stars
}

Command is cli.Cli

fn print_invented(count: Size, options: Invent) {
  var rng = random.new(options.seed)
  for number in 1..=count { Console.print(invent.invent_star(edit rng, number).text()) }
}

fn run(command: Command) {
  match command {
    :invent(count, options) => print_invented(count, options)
  }
}

fn main() -> u8 {
  command = cli.read<Command>("skycat") catch e { return cli.report(e) }
  run(command)
  0
}
