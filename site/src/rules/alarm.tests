test "there's an alarm for a fox in the open, and none once a bush is in the way" {
  (eye, fox) = (Eye { at: Point { x: 0, y: 0 }, reach: 100 }, Point { x: 0, y: 80 })
  expect Alarm.raise(eye, fox, []) == Alarm { caller: eye.at, fox }
  expect Alarm.raise(eye, fox, [Cover { center: Point { x: 3, y: 40 }, radius: 5 }]) is none
}
