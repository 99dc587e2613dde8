// These tests run the real main on a simulated machine.
import server/scenarios { CommandResult, run_command, start_command, write_file }

const thirteen = "prime 13\nstep 13 witness 2 rest 3 factors 2^2\n"

fn with_tool(scene: fn()) {
  scenarios.run(main, autostart: false, files: [("13.txt", thirteen)], scene)
}

test "prove gives each verdict its own exit code" with scenarios {
  with_tool(() => {
    expect run_command("prove 13") == CommandResult { stdout: thirteen }
    expect run_command("prove", input: " 013\r\n") == CommandResult { stdout: thirteen }
    expect run_command("prove 15")
      == CommandResult { exit_code: 1, stdout: "composite 15\ndivisor 3\n" }
    expect run_command("prove", input: " 000561\n")
      == CommandResult { exit_code: 1, stdout: "composite 561\ndivisor 3\n" }
    expect run_command("prove 20001442004147 --effort 0 --minus-only") == CommandResult {
      exit_code: 3,
      stdout: "unproven 20001442004147\neffort 0\nunfactored 10000721002073\n",
    }
  })
}

test "every composite in the way gets a line" with scenarios {
  with_tool(() => {
    expect run_command("prove 945018608585313099977459 --effort 0 --hint 4295229443 --minus-only")
      == CommandResult {
        exit_code: 3,
        stdout: "unproven 945018608585313099977459\neffort 0\n"
          + "unfactored 4295229443\nunfactored 10000721002073\n",
      }
  })
}

test "a composite that passed for a prime gets a line" with scenarios {
  with_tool(() => {
    expect run_command("prove 310851143677 --effort 0 --minus-only") == CommandResult {
      exit_code: 3,
      stdout: "unproven 310851143677\neffort 0\nunfactored 8634753991\n",
    }
  })
}

test "a repeated composite is listed once, without its power" with scenarios {
  with_tool(() => {
    number = "808391798717762222548848559891383185781753602019530118307"
    expect run_command("prove {number} --effort 0 --minus-only --hint 18448995968014090249")
      == CommandResult {
        exit_code: 3,
        stdout: "unproven {number}\neffort 0\nunfactored 4295229443\nunfactored 10000721002073\n",
      }
  })
}

test "prove tries both sides, unless it's told not to" with scenarios {
  with_tool(() => {
    proof = run_command("prove 20001442004147 --effort 0")
    expect proof.exit_code == 0 and proof.stdout.contains("plus-step 20001442004147 ")
    expect run_command("check", input: proof.stdout)
      == CommandResult { stdout: "prime 20001442004147\n" }
    expect run_command("prove 5952800463308374667 --effort 0") == CommandResult {
      exit_code: 3,
      stdout: "unproven 5952800463308374667\neffort 0\n"
        + "unfactored 2976400231654187333\nunfactored 496066705275697889\n",
    }
  })
}

test "the default effort goes beyond trial division, and the most is 7" with scenarios {
  with_tool(() => {
    expect run_command("prove 20001442004147 --minus-only").exit_code == 0
    expect run_command("prove 5952800463308374667").exit_code == 0
    expect run_command("prove 13 --effort 7") == CommandResult { stdout: thirteen }
    expect run_command("prove 13 --effort 8").exit_code == 2
  })
}

test "a hint can stand in for effort, and a false one does no harm" with scenarios {
  with_tool(() => {
    command = "prove 20001442004147 --effort 0 --minus-only"
    expect run_command("{command} --hint 12 --hint 1000003").exit_code == 0
    expect run_command("{command} --hint 1000033").exit_code == 3
    expect run_command("prove 13 --hint x") == CommandResult {
      exit_code: 2,
      stderr: "pocklington: a hint has to be a whole number, in decimal digits\n",
    }
  })
}

test "a hint for the number above gives a plus-step, even after a false hint" with scenarios {
  with_tool(() => {
    expected = """
      prime 5952800463308374667
      step 3 witness 2 rest 1 factors 2
      step 5 witness 2 rest 1 factors 2^2
      step 7 witness 3 rest 3 factors 2
      step 11 witness 2 rest 2 factors 5
      step 67 witness 2 rest 6 factors 11
      step 269 witness 2 rest 4 factors 67
      step 2153 witness 2 rest 8 factors 269
      step 4023685723 witness 2 rest 44497 factors 2 3 7 2153
      plus-step 5952800463308374667 witness 3 rest 1479439716 factors 4023685723

      """
    expect run_command("prove 5952800463308374667 --effort 0 --hint 77 --hint 123286643")
      == CommandResult { stdout: expected }
  })
}

test "prove refuses what isn't a number above 1" with scenarios {
  with_tool(() => {
    for number in ["0", "1"] {
      expect run_command("prove {number}") == CommandResult {
        exit_code: 2,
        stderr: "pocklington: {number} is neither prime nor composite\n",
      }
    }

    not_a_number = "pocklington: the number has to be a whole number, in decimal digits\n"
    for text in ["", "-7", "7 11", "1e9", "seven"] {
      expect run_command("prove", input: text)
        == CommandResult { exit_code: 2, stderr: not_a_number }
    }
  })
}

test "generate prints a certificate that check accepts" with scenarios {
  with_tool(() => {
    new = run_command("generate --digits 25")
    heading = new.stdout.lines()[0]
    expect new.exit_code == 0 and heading.size == "prime ".size + 25
    expect run_command("check", input: new.stdout) == CommandResult { stdout: "{heading}\n" }
    expect run_command("generate --digits 25") != new
    expect run_command("generate --bits 70 --seed 1") == run_command("generate --bits 70 --seed 1")
  })
}

test "a seed always gives the same certificate" with scenarios {
  with_tool(() => {
    expected = """
      prime 217182010789136243737189723489
      step 7 witness 3 rest 3 factors 2
      step 29 witness 2 rest 4 factors 7
      step 59 witness 2 rest 2 factors 29
      step 709 witness 2 rest 12 factors 59
      step 19853 witness 2 rest 28 factors 709
      step 2263243 witness 2 rest 114 factors 19853
      step 81476749 witness 2 rest 36 factors 2263243
      step 1650426596164589 witness 2 rest 20256412 factors 81476749
      step 217182010789136243737189723489 witness 2 rest 131591439021792 factors 1650426596164589

      """
    expect run_command("generate --digits 30 --seed 1") == CommandResult { stdout: expected }
  })
}

test "generate needs one length that a prime can have" with scenarios {
  with_tool(() => {
    for options in [
      "",
      "--digits 3 --bits 10",
      "--digits 0",
      "--bits 1",
      "--bits -5",
      "--bits 4294967297",
      "--digits 4294967297",
    ] {
      result = run_command("generate {options}".trim())
      expect result.exit_code == 2 and result.stdout == ""
    }
  })
}

test "--short leaves out the steps below a million" with scenarios {
  with_tool(() => {
    expect run_command("prove 1000003 --short")
      == CommandResult { stdout: "prime 1000003\nstep 1000003 witness 2 rest 6 factors 166667\n" }
    expect run_command("prove 999983 --short") == CommandResult { stdout: "prime 999983\n" }
    expect run_command("prove --short", input: "2") == CommandResult { stdout: "prime 2\n" }
    expect run_command("check", input: "prime 999983\n")
      == CommandResult { stdout: "prime 999983\n" }
    expect run_command("prove 20001442004147 --effort 0 --short") == CommandResult {
      stdout: "prime 20001442004147\n"
        + "plus-step 20001442004147 witness 3 rest 2650884 factors 11^2 127 491\n",
    }

    expect run_command("generate --bits 64 --seed 1 --short") == CommandResult {
      stdout: "prime 14006783954994164479\n"
        + "step 7487862131 witness 2 rest 30170 factors 248189\n"
        + "step 14006783954994164479 witness 2 rest 1870598538 factors 7487862131\n",
    }
  })
}

fn is_small_step(line: Str) -> Bool {
  line.words().list() is ["step" | "plus-step", number, ..] and number.size <= "999999".size
}

test "--short changes nothing else, whatever the verdict and the other options" with scenarios {
  with_tool(() => {
    for command in [
      "prove 1",
      "prove 561",
      "prove 1000036000099",
      "prove 5952800463308374667",
      "prove 5952800463308374667 --effort 0",
      "prove 5952800463308374667 --effort 0 --hint 123286643",
      "prove 20001442004147 --minus-only",
      "prove 20001442004147 --minus-only --effort 0",
      "generate",
      "generate --digits 6 --seed 2",
      "generate --digits 7 --seed 2",
      "generate --digits 40 --seed 3",
    ] {
      full = run_command(command)
      kept = full.stdout.lines().filter(line => not is_small_step(line)).map(line => "{line}\n")
      expect run_command("{command} --short") == CommandResult { ..full, stdout: kept.join("") }
    }
  })
}

test "check reads a file or standard input" with scenarios {
  with_tool(() => {
    expect run_command("check 13.txt") == CommandResult { stdout: "prime 13\n" }
    expect run_command("check", input: thirteen) == CommandResult { stdout: "prime 13\n" }
    expect run_command("check -", input: thirteen) == CommandResult { stdout: "prime 13\n" }
  })
}

test "check exits with 0 only for a prime" with scenarios {
  with_tool(() => {
    expect run_command("check", input: "composite 15\ndivisor 5\n")
      == CommandResult { exit_code: 1, stdout: "composite 15\n" }
    expect run_command("check", input: "prime 15\n")
      == CommandResult { exit_code: 4, stdout: "faulty at line 1: no step proves this number\n" }
    expect run_command("check x")
      == CommandResult { exit_code: 2, stderr: "pocklington: \"x\": no such file or folder\n" }
  })
}

test "a file may have a byte-order mark, CR LF and no last newline" with scenarios {
  with_tool(() => {
    write_file("proof.txt", "\u{feff}composite 341\r\n\r\nfermat-witness 3\r\ndivisor 11")
    expect run_command("check proof.txt")
      == CommandResult { exit_code: 1, stdout: "composite 341\n" }
  })
}

test "a byte that isn't UTF-8 is a fault of its line" with scenarios {
  with_tool(() => {
    write_file("damaged", concat([thirteen.bytes, [u8(0xff)]]))
    result = run_command("check damaged")
    expect result.exit_code == 4 and result.stdout.starts_with("faulty at line 3: expected")
  })
}

test "output that's lost is reported" with scenarios {
  with_tool(() => {
    process = start_command("check 13.txt")
    process.close_output()
    expect process.wait_for_exit(1m) == 2
  })
}
