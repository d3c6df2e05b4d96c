// Checks the most memory that a program really holds, and README.md's figures for it. A process's
// peak never falls, so this runs itself again for each case. To run just one, name it, as in
// `peak_memory shaded_fill` or `peak_memory random_frames 7`.

import exec
import unix { Process }
import /tests/checking { check }
import ./fixed_cases { FixedCase }
import ./random_cases { RandomCase }

fn main() {
  match Env.args() {
    [] => run_every_case()
    [name] => (FixedCase.from_name(name) else panic("no fixed case has that name")).run()
    [name, seed] => {
      case = RandomCase.from_name(name) else panic("no random case has that name")
      case.run(seed.to_u64() else panic("a seed is a number"))
    }
    else => panic("a case is a name, or a name and a seed")
  }
}

fn run_every_case() {
  var commands = List<List<Text>>()
  for case in FixedCase.all { commands.push([case.name]) }
  for case in RandomCase.all {
    for seed in case.seeds { commands.push([case.name, "{seed}"]) }
  }

  failed = commands.filter(arguments => not passes(arguments)).map(arguments => arguments.join(" "))
  check(failed.is_empty(), "these cases failed: {failed.join(", ")}")
}

// If the case fails, `exec.output` logs its reason.
fn passes(arguments: [Text]) -> Bool {
  :ok(program) = Process.program_path() else panic("can't find this program")
  _ = exec.output(exec.any_program(program, arguments)) catch _ { return false }
  true
}
