// The examples that README.md shows.
import server/scenarios { run_command }
import ../main { with_tool }

const readme: [u8] = embed "../../README.md"
const street: [u8] = embed "../../examples/street.txt"

// Whether README.md has all of `text`, and nothing more, as an indented block after `lead_in`.
fn is_shown(lead_in: Str, text: Str) -> Bool {
  block = text.lines().map(line => "    {line}\n").join("").replace("    \n", "\n")
  readme.utf8_lossy().cut_text("{lead_in}\n\n{block}\n").1 is some(rest)
    and not rest.starts_with(" ")
}

test "README.md shows the first example's whole file and whole report" with scenarios {
  expect is_shown("examples/street.txt:", street.utf8_lossy())
  with_tool(files: [("examples/street.txt", street)], () => {
    expect is_shown("It prints this report:", run_command("examples/street.txt").stdout)
  })
}

const power_cut: [u8] = embed "../../examples/power-cut.txt"

test "the example prints what README.md shows" with scenarios {
  with_tool(() => {
    output = run_command("", input: power_cut.utf8_lossy()).stdout
    expect output.contains("""
      0:35:00  Ada sends "Asking again: does anybody know whether the clinic is open?"
                 repeated by Eve (for Ada), School (for Eve), Hana (for School)
                 missed by Clinic (radio is off)
                 10 homes reached in 1.9s; flooding: 10 homes reached in 4.7s
      """)
    expect output.contains("0:25:00  Ada appoints Eve (was Bo, Eve)\n")
    expect output.contains("All airtime               33.6s     36.0s\n")
  })
}

const batteries: [u8] = embed "../../examples/batteries.txt"

test "the example with batteries prints what README.md shows" with scenarios {
  with_tool(() => {
    output = run_command("", input: batteries.utf8_lossy()).stdout
    expect output.contains("0:17:46  Bo runs low\n0:23:45  Di appoints Cy (was Bo)\n")
    expect output.contains("1:14:28  Bo goes flat\n")
    expect output.contains("1:30:00  Cy gets a charge of 8:00:00\n")
    expect output.contains("""
      Battery  Repeats  At the end       With flooding
      Bo       1        flat at 1:14:28  flat at 1:18:12
      Cy       3        7:27:11 left     7:28:59 left
      """)
  })
}
