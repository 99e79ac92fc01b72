// This isn't in main.tests, since a scenario can't share that file's fakes.
import server/scenarios { run_command }
import ./main

test "--help prints the usage, and an operand is refused" with scenarios {
  scenarios.run(main.main, autostart: false, () => {
    help = run_command("--help")
    expect help.exit_code == 0 and help.stdout.starts_with("usage: outvoted\n")

    junk = run_command("junk")
    expect junk.exit_code == 2 and junk.stdout == ""
    expect junk.stderr.contains("it doesn't take any operands")
  })
}
