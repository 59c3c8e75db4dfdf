const tap = Gap { least: 2, usual: 4, most: 4 }
const pause = Gap { least: 5, usual: 25, most: 75 }

fn fitted(cue: Int) -> List<Int> { fit([tap, tap, pause], [1, 0, 0], 0, cue) else [] }

test "with just enough time, every gap is as short as it can be" {
  expect fitted(9) == [2, 4, 9]
  expect fit([tap, tap, pause], [1, 0, 0], 0, 8) is none
}

test "in a hurry, the pauses give up the most" { expect fitted(21) == [3, 6, 21] }

test "spare time goes to the pauses, and then to waiting at the start" {
  expect fitted(33) == [4, 8, 33]
  expect fitted(53) == [4, 8, 53]
  expect fitted(1083) == [1004, 1008, 1083]
}

test "gaps that can't stretch still end on the cue" {
  expect fit([tap, tap], [1, 0], -1, 100) == [96, 100]
}

test "what's left over is divided by the shares, and only once the pauses are full" {
  expect fit([tap, tap, pause], [0, 0, 1], 0, 1083) == [4, 8, 1083]
  expect fit([pause, tap, pause], [1, 0, 3], 0, 554) == [175, 179, 554]
  expect fit([pause, tap, pause], [1, 0, 3], 0, 104) == [50, 54, 104]
}
