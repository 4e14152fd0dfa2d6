// loadin ADDRESS...
import cli
import ./readings { Reading, dotted }

// Prints the ways in which each address could be read.
data Options { addresses: List<Text> }

Options is cli.Cli { addresses as "ADDRESS" }

fn main() -> u8 {
  options = cli.read<Options>("loadin") catch e { return cli.report(e) }
  for address in options.addresses {
    Console.print(Reading.of(address).candidates().map(dotted).join(" or "))
  }

  0
}
