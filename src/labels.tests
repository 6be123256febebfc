const center = Spot { x: 600.0, y: 400.0 }

test "a name goes on the side that it prefers, unless a line is in the way" {
  var board = Board()
  expect board.place(center, 50.0, prefers_left: true)?.anchor == :end
  board = Board()
  board.mark(center.moved(30.0, -50.0), center.moved(30.0, 50.0), :line)
  expect board.place(center, 50.0, prefers_left: false)?.anchor == :end
}

test "names in a corner stay in the frame, and off the dots and each other" (
  wanted: List<(u8, u8, u8)>,
) {
  var board = Board()
  dots = wanted.map(((x, y, _)) => Spot { x: left + F64(x) / 2.0, y: top + F64(y) / 4.0 })
  var taken = dots.map(dot => (dot.moved(-5.0, -5.0), dot.moved(5.0, 5.0)))
  for (from, to) in taken { board.mark(from, to, :solid) }
  for at, dot in dots {
    width = F64(wanted[at].2)
    label = board.place(dot, width, prefers_left: at % 2 == 0) else continue
    (from, to) = label.corners(width)
    expect from.x >= left and from.y >= top
    expect taken.all(((a, b)) => to.x < a.x or b.x < from.x or to.y < a.y or b.y < from.y)
    taken.push((from, to))
  }
}
