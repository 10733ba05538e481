// These tests run the real main on a simulated machine. Those here are about reading the input, and
// those in cases/ are about what's said of a page.
import server/scenarios { CommandResult, run_command, write_file }

pub fn with_tool(scene: fn()) { scenarios.run(main, autostart: false, scene) }

pub fn expect_report(input: Str, exit_code: u8, expected: Str) {
  with_tool(() => {
    expect run_command("", input: input) == CommandResult { exit_code, stdout: "{expected}\n" }
  })
}

pub fn refusal(message: Str) -> CommandResult {
  CommandResult { exit_code: 2, stderr: "stepcheck: {message}\n" }
}

test "input that can't be checked exits with 2" with scenarios {
  with_tool(() => {
    write_file("page", "\n1. y = 2x given\n")
    write_file("binary", [u8(255)])
    expect run_command("page") == refusal("page:2:9: expected an operator: write * to multiply")
    expect run_command("binary") == refusal("the input isn't UTF-8")
    expect run_command("missing") == refusal(`"missing": no such file or folder`)
    expect run_command("-", input: "# nothing") == refusal("there are no numbered lines to check")
    expect run_command("", input: "assume 0 > 1\n1. x = y given") == refusal("-:1: 0 > 1 is false")
  })
}

test "a comment doesn't hide the rows of a file whose lines end in CR" with scenarios {
  with_tool(() => {
    result = run_command("", input: "1. x = y given # a law\r2. y = -x by rearranging 1\r")
    expect result.exit_code == 1 and result.stdout.ends_with("fails is line 2.\n")
  })
}

test "a comma inside a number stops the check" with scenarios {
  message =
    "this comma splits a number: drop the comma, use a decimal point, or put a space after it"
  with_tool(() => {
    roots = "assume k > 0\n1. m = sqrt(4,000/k)   given\n2. m = sqrt(4,000*k)   by rearranging 1\n"
    expect run_command("", input: roots)
      == refusal("-:2:14: {message}\nstepcheck: -:3:14: {message}")
    expect run_command("", input: "assume -1,000 < q\n1. y = 1/q   given\n")
      == refusal("-:1:10: {message}")
    expect run_command("", input: "1. exp(-0,5*x) = exp(0,5*x) given")
      == refusal("-:1:10: {message}")
  })
}

test "a file may use a textbook's symbols, and number its lines in any order" with scenarios {
  input = """
    # Cooling at a surface.
    assume h ≠ 0 because the air moves

    (20) q'' = h·(T − T∞)   given  # Newton's law
    (5) θ = T - T∞   given
    (7) θ = q''/h   by substituting (5) into (20)
    """
  expected = """
    20. q'' = h*(T - T∞)
        given
    5. θ = T - T∞
       given
    7. θ = q''/h
       valid, using h != 0 (the air moves)

    Every step is valid.
    """
  with_tool(() => {
    write_file("film.txt", "{input}\n")
    expect run_command("film.txt") == CommandResult { exit_code: 0, stdout: "{expected}\n" }
  })
}

test "a comment counts as a row when a mistake is located" with scenarios {
  with_tool(() => {
    write_file("page.txt", "# A product needs its star.\n1. y = 2x   given\n")
    expect run_command("page.txt")
      == refusal("page.txt:2:9: expected an operator: write * to multiply")
  })
}
