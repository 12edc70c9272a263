// These tests run the real main on a simulated machine.
import server/scenarios { CommandResult, run_command, write_file }

const ann = `{"member": "Ann", "values": {"Window": 700, "Nook": 300}, "limit": 500.50}`

fn with_tool(scene: fn()) {
  scenarios.run(
    main,
    autostart: false,
    files: [
      ("suite", `{"rent": 1000, "rooms": ["Window", "Nook"]}`),
      ("ann", ann),
      ("bo", `{"member": "Bo", "values": {"Window": 400, "Nook": 600}}`),
    ],
    scene,
  )
}

fn refusal(exit_code: u8, message: Str) -> CommandResult {
  CommandResult { exit_code, stderr: "fair-rent: {message}\n" }
}

test "it prints the report, or one member's letter" with scenarios {
  with_tool(() => {
    expect run_command("suite ann bo") == CommandResult {
      stdout: """
        Room    Member      Rent
        Window  Ann       500.50
        Nook    Bo        499.50
        Total           1,000.00

        By their own figures, nobody prefers another room at its rent by more than a cent.
        Nobody's rent is above their spending limit.

        """,
    }

    expect run_command("suite ann bo --explain Bo") == CommandResult {
      stdout: """
        Bo, you have Nook for 499.50 a month.

        Room          Worth to you    Rent  Your gain
        Nook (yours)        600.00  499.50     100.50
        Window              400.00  500.50    -100.50

        Your gain is what a room is worth to you, less its rent.
        Your room is your best deal, by 201.00 over Window.

        """,
    }
  })
}

test "a member gets their letter, however their name was typed" with scenarios {
  with_tool(() => {
    // The report shows the first two as Zoë. In the first, the dots are a character of their own.
    in_bid = each("Zoe\u{308}", "Zoë ", "ZOË")
    write_file("ann", ann.replace("Ann", in_bid))
    expect run_command("suite ann bo --explain Zoë").stdout.starts_with("{in_bid}, you have Window")
    expect run_command("suite ann bo --explain Zoe") == refusal(1, `no bid is from "Zoe"`)
  })
}

test "limits that can't be met are an answer, and not an error" with scenarios {
  with_tool(() => {
    write_file("ann", ann.replace("500.50", "100"))
    outcome = run_command("suite ann bo")
    expect outcome.exit_code == 0
      and outcome.stdout.contains("limits can't all be met without envy")
  })
}

test "files that don't fit together are refused" with scenarios {
  with_tool(() => {
    expect run_command("suite ann")
      == refusal(1, "each room needs one member, but the suite has 2 rooms and 1 bid")
    expect run_command("suite ann ann") == refusal(1, "Ann has more than one bid")
    expect run_command("suite ann bo --explain Cy") == refusal(1, `no bid is from "Cy"`)
    expect run_command("suite ann cy") == refusal(2, `"cy": no such file or folder`)
  })
}

table Slip         | right: Str      | wrong: Str             | message: Str {
  misspelled_limit | "limit"         | "limt"                 | "ann: line 1: limt isn't allowed here. Did you mean limit?"
  part_of_a_cent   | "500.50"        | "500.505"              | `ann: "limit": must have at most 2 digits after the point`
  negative         | "700"           | "-700"                 | `ann: "values.*": must be 0 to 1000000000000`
  too_large        | "700"           | "1000000000000.01"     | `ann: "values.*": must be 0 to 1000000000000`
  room_twice       | "Nook"          | "Window"               | `ann: "values.*": appears twice`
  misspelled_room  | "Nook"          | "Nok"                  | `Ann gives a value for "Nok", which isn't a room of the suite`
  limit_twice      | "500.50"        | `500.50, "limit": 900` | `ann: "limit": appears twice`
  negative_limit   | "500.50"        | "-0.01"                | `ann: "limit": must be 0 to 1000000000000`
  room_left_out    | `, "Nook": 300` | ""                     | `Ann gives no value for the room "Nook"`
  blank_name       | "Ann"           | " "                    | `ann: "member": can't be blank or have control characters`
}

test "a slip in a bid is refused" with scenarios {
  with_tool(() => {
    for slip in Slip.all {
      write_file("ann", ann.replace(slip.right, slip.wrong))
      expect run_command("suite ann bo") == refusal(1, slip.message)
    }
  })
}

table SuiteSlip | contents: Str                                  | message: Str {
  no_rooms      | `{"rent": 1000, "rooms": []}`                  | "the suite has no rooms"
  room_twice    | `{"rent": 1000, "rooms": ["Nook", " NOOK"]}`   | `the suite lists the room " NOOK" twice`
  negative_rent | `{"rent": -0.01, "rooms": ["Window", "Nook"]}` | `suite: "rent": must be 0 to 1000000000000`
  unknown_field | `{"rent": 1000, "rooms": ["Window", "Nook"], "deposit": 50}` | `suite: line 1: the name at column 45 isn't allowed here`
}

test "a slip in the suite is refused" with scenarios {
  with_tool(() => {
    for slip in SuiteSlip.all {
      write_file("suite", slip.contents)
      expect run_command("suite ann bo") == refusal(1, slip.message)
    }
  })
}
