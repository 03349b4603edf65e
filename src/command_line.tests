// These tests run the real main in a scene, since --help ends the program that calls it.
import server/scenarios { run_command }
import ./main as program

test "--help shows the usage and the options" with scenarios {
  scenarios.run(program.main, autostart: false, () => {
    ran = run_command("--help")
    expect ran.exit_code == 0 and ran.stdout.starts_with("usage: one-more-viewing [options]")
    expect ran.stdout.contains("--seed N")
  })
}

test "an unknown option is refused, on standard error" with scenarios {
  scenarios.run(program.main, autostart: false, () => {
    ran = run_command("--speed 3")
    expect ran.exit_code == 2 and ran.stdout == ""
    expect ran.stderr.contains("unknown option --speed")
  })
}
