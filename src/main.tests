// These tests run the real main on a simulated machine.
import server/scenarios { CommandResult, run_command, write_file }

const shop = """
  factor device: Pixel, iPhone
  factor language: Hindi, Telugu
  factor payment: UPI, Apple Pay
  forbid: payment=Apple Pay, device!=iPhone
  feature checkout: payment

  """

fn with_shop(scene: fn()) {
  scenarios.run(main, autostart: false, files: [("factors.txt", shop)], scene)
}

// Runs a command that has to succeed, and returns what it printed.
fn output_of(arguments: Str) -> Text {
  result = run_command(arguments)
  expect result.stderr == "" and result.exit_code == 0
  result.stdout
}

fn refused(message: Str) -> CommandResult {
  CommandResult { exit_code: 1, stderr: "pairplan: {message}\n" }
}

test "a forbidden pair isn't counted" with scenarios {
  with_shop(() => expect output_of("status") == "11 pairs to cover.\n")
}

test "a factors file that can't be used is refused" with scenarios {
  with_shop(() => {
    write_file("factors.txt", "{shop}forbid: device=Nokia")
    expect run_command("status")
      == refused("factors.txt, line 6: device has no value 'Nokia' (its values are Pixel, iPhone)")

    write_file("factors.txt", "{shop}forbid: device=iPhone\nforbid: payment=UPI")
    expect run_command("status") == refused("factors.txt: every setup is forbidden")
  })
}

test "a missing factors file, and a wrong command line" with scenarios {
  scenarios.run(main, autostart: false, () => {
    expect run_command("status") == refused("factors.txt: no such file or folder")
    expect run_command("stats").exit_code == 2
    expect output_of("--help").contains("usage")
  })
}
