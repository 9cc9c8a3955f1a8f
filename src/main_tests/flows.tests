// What the week is charged when a zone's nozzles change.
import server/scenarios { run_command }
import ../main { add_row, expected_plan, set_runs }
import ./scenes { after_corrected_monday, set_nozzles }

test "smaller nozzles don't give back the water that has already run" with scenarios {
  after_corrected_monday(() => {
    set_nozzles("15,10", "30,10")
    set_runs([
      "2026-07-06 22:00,Bank,8",
      "2026-07-06 22:08,Lawn,24",
      "2026-07-06 22:38,Bank,8",
      "2026-07-06 23:16,Bank,5",
    ])
    expect run_command("park --date 2026-07-07 --dry-run") == expected_plan("flows/new-nozzles")
  })
}

test "each night keeps its own flows, even for an early run of a zone that wasn't scheduled"
    with scenarios {
  after_corrected_monday(() => {
    set_nozzles("15,10", "30,10")
    add_row("runs.csv", "2026-07-06 22:00,Bank,21\n2026-07-06 22:08,Lawn,24")
    add_row("runs.csv", "2026-07-06 22:38,Bank,0\n2026-07-06 23:16,Bank,0")
    expect run_command("park --date 2026-07-07") == expected_plan("flows/total-and-zeros")

    set_nozzles("12,8", "15,5")
    add_row("runs.csv", "2026-07-07 14:00,Bank,2\n2026-07-07 22:00,Lawn,20")
    add_row("runs.csv", "2026-07-08 07:00,Lawn,1")
    expect run_command("park --date 2026-07-08") == expected_plan("flows/nozzles-again")
  })
}
