// Which options go together, and which may be repeated.
import server/scenarios { CommandResult, run_command, write_file }
import /src/main { run_book, with_tool }

test "a book needs both its files, and goes with nothing else" with scenarios {
  both = "--exercises ex.txt --answers ans.txt"
  with_tool(() => {
    expect run_book("--odd", "1. x", "1. x").exit_code == 0
    mistaken: List<Text> = [
      "--exercises ex.txt",
      "--answers ans.txt",
      "--answers ans.txt x",
      "--odd",
      "--odd x",
      "--odd --key ex.txt",
      "--key ex.txt --answers ans.txt",
      "{both} x",
      "{both} --key ex.txt",
      "{both} --key ex.txt x",
    ]
    for options in mistaken {
      refused = run_command(options)
      expect refused.exit_code == 2 and refused.stdout == "" and refused.stderr.contains("--help")
    }
  })
}

test "a problem on the command line has no list of corrections" with scenarios {
  with_tool(() => {
    refused = run_command("--corrections {each("", "--key -", "--odd")} 'x^2 - 1 = (x - 1)^2'")
    expect refused.exit_code == 2 and refused.stdout == ""
    expect refused.stderr.contains("--corrections is for a key or a book")
  })
}

test "a second key isn't checked in place of the first" with scenarios {
  stderr = "factorit: --key was given twice (see --help)\n"
  with_tool(() => {
    write_file("ch1.txt", "1. x^2 - 1 = (x - 1)^2\n")
    write_file("ch2.txt", "1. x^2 - 1 = (x - 1)(x + 1)\n")
    expect run_command("--key ch1.txt --key ch2.txt") == CommandResult { exit_code: 2, stderr }
  })
}

test "no option takes a value twice, even the same one" with scenarios {
  (name, value, others) = each(
    ("--key", "ex.txt", ""),
    ("--key", "-", ""),
    ("--exercises", "ex.txt", "--answers ans.txt"),
    ("--answers", "ans.txt", "--exercises ex.txt"),
    ("--work", "1000000000", "x"),
  )
  stderr = "factorit: {name} was given twice (see --help)\n"
  with_tool(() => {
    write_file("ex.txt", "1. x^2 - 1\n")
    write_file("ans.txt", "1. (x - 1)(x + 1)\n")
    expect run_command("{name} {value} {others}", input: "x").exit_code == 0
    for again in ["{name} {value}", "{name}={value}"] {
      expect run_command("{name} {value} {others} {again}", input: "x")
        == CommandResult { exit_code: 2, stderr }
    }
  })
}

test "an option that takes no value may be repeated" with scenarios {
  flag = each("--brief", "--odd", "--corrections")
  with_tool(() => {
    expect run_book("{flag} {flag}", "1. x 2. y", "1. y") == run_book(flag, "1. x 2. y", "1. y")
  })
}
