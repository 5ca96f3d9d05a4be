const eye = Eye { at: Point { x: 0, y: 0 }, reach: 100 }
const bush = Cover { center: Point { x: 50, y: 0 }, radius: 10 }

fn sees(x: Coordinate, y: Coordinate) -> Bool { eye.sees(Point { x, y }, [bush]) }

test "a bush hides what's inside it and behind it" {
  expect not sees(41, 0) and not sees(50, 9) and not sees(90, 0) and not sees(90, 18)
}

test "it hides nothing in front of it, beside its shadow or on the other side of the eye" {
  expect sees(40, 0) and sees(90, 19) and sees(-90, 0) and sees(0, 0)
}

test "sight ends at the eye's reach" { expect sees(60, 80) and not sees(60, 81) }

test "a bird inside a bush sees nothing" {
  expect not Eye { at: bush.center, reach: 100 }.sees(Point { x: 0, y: 0 }, [bush])
}
