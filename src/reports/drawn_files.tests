// Plays drawn files through the command, and audits each report.
import server/scenarios { run_command }
import ../audit
import ../drawn
import ../main { with_tool }

fn run_and_audit(town: drawn.Town) {
  with_tool(() => {
    outcome = run_command(town.options, input: town.file)
    expect outcome.exit_code == 0 and outcome.stderr == ""
    audit.check(town, outcome.stdout)
  })
}

test "the report on a drawn file keeps every rule" (seed: u32) with scenarios {
  run_and_audit(drawn.town(seed, has_charges: false))
}

test "the report on a drawn file with charges keeps every rule" (seed: u32) with scenarios {
  run_and_audit(drawn.town(seed, has_charges: true))
}

test "the report on a drawn file with favorites keeps every rule" (seed: u32, has_charges: Bool)
    with scenarios {
  run_and_audit(drawn.town(seed, has_charges, has_favorites: true))
}
