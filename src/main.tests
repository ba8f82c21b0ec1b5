// These tests run the real main on a simulated machine.
import server/scenarios { run_command }

fn with_tool(scene: fn()) { scenarios.run(main, autostart: false, scene) }

test "the chambers are listed in order, with their dates" with scenarios {
  with_tool(() => {
    result = run_command("--calendar lean:1w,rich:99m --hatched 2001-05-06")
    expect result.exit_code == 0
    lines = result.stdout.lines()
    expect lines[0] == "chamber  closed      season  volume (ml)"
    expect lines[1] == "      1  2001-05-06  lean          0.007"
    expect lines[1..].map(line => line[..7].trim().to_int() else panic("that's a number"))
      == List.filled_by(lines.size - 1, at => at + 1)
  })
}

table Mistake | arguments: Str         | message: Str {
  calendar    | "--calendar wet:3m"    | "--calendar must be like"
  no_such_day | "--hatched 2021-02-29" | "--hatched"
  late_day    | "--hatched 9999-01-01" | "--hatched is too late"
}

test "a mistaken option is refused" with scenarios {
  mistake = each(Mistake.all)
  with_tool(() => {
    result = run_command(mistake.arguments)
    expect result.exit_code == 2 and result.stdout == ""
    expect result.stderr.contains(mistake.message)
  })
}
