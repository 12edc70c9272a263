// fair-rent SUITE BID... [--explain MEMBER]
//
// Reads a suite and one bid for each member, and prints the group's report or one member's letter.
import cli
import fair_rent { Bid, Suite }
import io
import json { Json }
import system
import unicode { name_key }
import fair_rent/explanation
import fair_rent/wording

// Assigns the rooms of a shared suite, and sets rents that leave nobody envious.
data Options {
  suite: cli.File,       // a JSON file with the rent and the rooms
  bids: List<cli.File>,  // a JSON file for each member, with their values and any limit
  explain: Text?,        // print this member's private explanation in place of the report
}

Options is cli.Cli {
  suite as "SUITE", bids as "BID", explain as "--explain MEMBER"
}

// The ways that a run can fail. Each one holds the message for the user.
type Failure = bad_input(Text) | read_failed(Text) | write_failed(Text)

// Unknown fields are refused, since a misspelled "limit" would otherwise mean no limit.
fn load<T: Json + Owned>(file: cli.File) -> T {
  contents = io.read(file.path()) catch e { fail Failure.read_failed("{e}") }
  json.decode_strict<T>(contents) catch e { fail Failure.bad_input("{file.text()}: {e}") }
}

fn answer(suite: Suite, bids: [Bid], explain_to: Text?) -> Text {
  // A letter is only written for the member who was asked for, from the plan for all of the bids.
  claim before wording.letter(explained) {
    explain_to is some(asked) and name_key(asked) == name_key(explained.member)
  }

  claim before explanation.explain(plan, bid) {
    bids.has(bid) and fair_rent.divide(suite, bids) returns divided and plan == divided
  }

  // That member always gets one, so the panic below can't happen.
  claim explanation.explain never failed

  // The answer is that letter if one was asked for, and otherwise the report of the same plan.
  claim before wording.report(plan) {
    explain_to is none and fair_rent.divide(suite, bids) returns divided and plan == divided
  }

  claim if succeeds {
    if explain_to is none {
      last wording.report returned text and text == result
    } else {
      last wording.letter returned text and text == result
    }
  }

  plan = fair_rent.divide(suite, bids) catch e { fail Failure.bad_input("{e}") }
  member = explain_to else return wording.report(plan)
  bid = bids.first_where(bid => name_key(bid.member) == name_key(member))
    else fail Failure.bad_input("no bid is from \"{member}\"")
  explained = explanation.explain(plan, bid) catch _ { panic("a plan is fair by its own bids") }
  wording.letter(explained)
}

fn run(options: Options) {
  suite = load<Suite>(options.suite)
  bids = options.bids.map(file => load<Bid>(file))
  output = answer(suite, bids, options.explain)
  io.with_stdout(printer => printer(output)) catch e {
    fail Failure.write_failed("the output is incomplete: {e.text()}")
  }
}

// Prints the message on standard error, with any control characters escaped, and returns the code.
fn report_error(exit_code: u8, message: Str) -> u8 {
  io.report(exit_code, "fair-rent: {system.unquoted_line(message)}")
}

fn main() -> u8 {
  options = cli.read<Options>("fair-rent") catch e { return cli.report(e) }
  run(options) catch failure {
    return match failure {
      :bad_input(message) => report_error(1, message)
      :read_failed(message) => report_error(2, message)
      :write_failed(message) => report_error(3, message)
    }
  }

  0
}
