import time { Date }

test "the rim leaves the animal behind, and a wall brings it forward again" {
  var date = Date { year: 2020, month: 1, day: 1 }
  var shell = Shell.hatch(date, :rich, each(230, 260))
  while not shell.is_adult() {
    (room_ahead, walls) = (shell.rim - front(shell), shell.chambers.size)
    date = date.plus_days(7) else panic("that's within a lifetime")
    shell.grow(date, :rich)
    expect (shell.rim - front(shell) < room_ahead) == (shell.chambers.size > walls)
  }
}
