// Runs the real main on a map, and reads what it printed or saved.
import server/scenarios { CommandResult, run_command }
import ./main { with_map }
import ./maps { MapSource }

pub fn expect_exit(exit_code: u8, map: MapSource, lines: [Str]) {
  stdout = lines.join("\n") + "\n"
  with_map(map, () => {
    expect run_command("map.json out") == CommandResult { exit_code, stdout }
  })
}

pub fn expect_printed(map: MapSource, lines: [Str]) { expect_exit(0, map, lines) }
