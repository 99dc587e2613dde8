// The command line. Only this module reads or writes anything.
import big { Nat }
import cli
import io
import system
import ./arithmetic { is_less, one }
import ./certificate { Verdict }
import ./checker
import ./curve_plan { Level }
import ./factoring { Part }
import ./generator
import ./prover
import ./turns { Sides }

// Proves numbers prime with Pocklington certificates, and checks such certificates.
type Command =
  | prove(number: Text?, Prove)   // settle a number, from the command line or standard input
  | generate(Generate)            // build a new prime, and print its certificate
  | check(file: cli.FileOrDash?)  // check a certificate, from a file or standard input

data Prove {
  effort: Level?,     // how hard to factor; by default up to 4, and less for long numbers
  hints: List<Text>,  // a known factor of the number plus or minus 1, or of any that's needed
  minus_only: Bool,   // factor only the number below each prime, so that there's no plus-step
  short: Bool,        // leave out the steps for primes below 1,000,000
}

fn Prove.sides(self) -> Sides {
  if @minus_only { :minus_only } else { :both }
}

data Generate {
  digits: generator.DigitCount?,  // its length in decimal digits
  bits: generator.BitCount?,      // its length in bits
  seed: u64?,                     // the same seed gives the same prime
  short: Bool,                    // leave out the steps for primes below 1,000,000
}

Command is cli.Cli
Generate is cli.Cli
Prove is cli.Cli { effort as "--effort LEVEL", hints as "--hint FACTOR" }

table Status | exit_code: u8 {
  prime      | 0
  composite  | 1
  trouble    | 2
  unproven   | 3
  faulty     | 4
}

data Report { status: Status, text: Text }

type BadInput { message: Text }

BadInput is Shown {
  fn text(self) -> Text { @message }
}

fn read_number(text: Str, what: Str) -> Nat {
  certificate.parse_number(text.trim())
    else fail BadInput { message: "{what} has to be a whole number, in decimal digits" }
}

fn unproven_text(number: Nat, effort: Level, unfactored: [Part]) -> Text {
  var text = "unproven {number}\neffort {effort}\n"
  for part in unfactored { text.add("unfactored {part.number}\n") }
  text
}

spec fn is_printed_as(full: Str, is_short: Bool, text: Str) -> Bool {
  if is_short { text == certificate.without_small_steps(full) } else { text == full }
}

fn prime_report(number: Nat, full: Str, is_short: Bool) -> Report {
  Report { status: :prime, text: if is_short { prover.shorten(full, number) } else { full } }
}

fn prove_report(digits: Str, options: Prove) -> Report {
  // The status is what `check` would say of the text, about the number that was asked for.
  claim if succeeds {
    certificate.parse_number(digits.trim()) is some(asked) and match result.status {
      :prime => checker.check(result.text) == :prime(asked)
      :composite => checker.check(result.text) == :composite(asked)
      else => result.status is :unproven
    }
  }

  // The search is given what was asked for, and isn't told of --short. Its verdict stands, so only
  // the search gives up, and --short can only change a prime's text.
  claim if succeeds {
    last prover.decide(tried, spent, known, sides) returned outcome
      and certificate.parse_number(digits.trim()) == tried
      and spent == (options.effort else prover.default_effort(tried))
      and known == options.hints.map(hint => read_number(hint, "a hint"))
      and (sides is :minus_only) == options.minus_only
      and match outcome {
        :prime(full) => result.status is :prime and is_printed_as(full, options.short, result.text)
        :composite(text) => result.status is :composite and result.text == text
        :unproven(attempt) => result.status is :unproven
          and result.text == unproven_text(tried, spent, attempt.in_the_way)
      }
  }

  number = read_number(digits, "the number")
  if not is_less(one, number) {
    fail BadInput { message: "{number} is neither prime nor composite" }
  }

  effort = options.effort else prover.default_effort(number)
  hints = options.hints.map(hint => read_number(hint, "a hint"))
  match prover.decide(number, effort, hints, options.sides()) {
    :prime(text) => prime_report(number, text, options.short)
    :composite(text) => Report { status: :composite, text }
    :unproven(attempt) => Report {
      status: :unproven,
      text: unproven_text(number, effort, attempt.in_the_way),
    }
  }
}

fn generate_report(options: Generate) -> Report {
  claim if succeeds {
    result.status is :prime
      and checker.check(result.text) is :prime(number)
      and (if options.digits is some(count) {
        generator.has_length(number.value(), :digits(count))
      })
      and (if options.bits is some(count) { generator.has_length(number.value(), :bits(count)) })
  }

  // The prime is the one that the seed gives, with or without --short.
  claim if succeeds {
    any generator.generate(asked, used) returned made {
      (if options.seed is some(given) { used == given })
        and (if options.digits is some(count) { asked == :digits(count) })
        and (if options.bits is some(count) { asked == :bits(count) })
        and checker.check(result.text) == :prime(made.number)
        and is_printed_as(made.certificate, options.short, result.text)
    }
  }

  length: generator.Length = match (options.digits, options.bits) {
    (some(count), none) => :digits(count)
    (none, some(count)) => :bits(count)
    else => fail BadInput { message: "give either --digits or --bits" }
  }

  seed = options.seed else Random.bytes(8).load_le64(0)
  new = generator.generate(length, seed)
  prime_report(new.number, new.certificate, options.short)
}

fn status_of(verdict: Verdict) -> Status {
  if verdict is :prime(_) { :prime } else { :composite }
}

fn check_report(text: Str) -> Report {
  claim if checker.check(text) returns verdict {
    result.text == "{verdict}\n"
      and result.status == if verdict is :prime(_) { :prime } else { :composite }
  }

  claim if checker.check(text) fails checker.Fault(fault) {
    result.text == "{fault}\n" and result.status is :faulty
  }

  verdict = checker.check(text) catch fault { return Report { status: :faulty, text: "{fault}\n" } }
  Report { status: status_of(verdict), text: "{verdict}\n" }
}

// Bytes that aren't UTF-8 only make their own line unreadable.
fn read_text(path: Path?) -> Text { io.reader_or_stdin(path).read_all().utf8_lossy() }

fn run(command: Command) -> Report {
  // This covers any command that's added later, too.
  claim if succeeds and command is not :check(_) {
    (if result.status is :prime { checker.check(result.text) is :prime(_) })
      and (if result.status is :composite { checker.check(result.text) is :composite(_) })
  }

  // The report is about what was asked, and nothing changes it on the way out.
  claim if succeeds and command is :prove(operand, options) {
    any prove_report(digits, used) returned report {
      report == result
        and used == options
        and if operand is some(given) {
          digits == given
        } else {
          last read_text returned input and digits == input
        }
    }
  }

  claim if succeeds and command is :generate(options) {
    any generate_report(used) returned report { report == result and used == options }
  }

  claim if succeeds and command is :check(_) {
    last read_text returned input and result == check_report(input)
  }

  match command {
    :prove(number, options) => prove_report(number else read_text(none), options)
    :generate(options) => generate_report(options)
    :check(file) => check_report(read_text(file?.path()))
  }
}

fn complain(message: Str) -> u8 {
  io.report(Status.trouble.exit_code, "pocklington: {system.unquoted_line(message)}")
}

fn main() -> u8 {
  // Only a whole report is printed, and the exit code is its status.
  claim before io.write_stdout(bytes) { last run returned report and bytes == report.text.bytes }
  claim never uses Stdout except [io.write_stdout, cli.read, cli.report]
  claim not run called
    or result == 2
    or (io.write_stdout returned _
      and last run returned report
      and result == report.status.exit_code)

  // A script can trust an exit code of 0, unless it asked for help.
  claim if result == 0 {
    cli.report returned 0 or (last run returned report and report.status is :prime)
  }

  command = cli.read<Command>("pocklington") catch e { return cli.report(e) }
  report = run(command) catch e { return complain("{e}") }
  io.write_stdout(report.text) catch e { return complain("the output is incomplete: {e}") }
  report.status.exit_code
}
