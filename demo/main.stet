// Rounds a small site plan to a grid of 10.
//
// The shed's corner is just north of the road. Rounding each point alone would leave it to the
// south, with both walls through the road. Here the road bends to meet it.

import snapround { Point, Segment }

fn show(point: Point) -> Text { "({point.x}, {point.y})" }

fn main() {
  plan = [
    Segment("road", Point(0, -4), Point(100, 6)),
    Segment("west wall", Point(38, 31), Point(50, 2)),
    Segment("east wall", Point(50, 2), Point(63, 29)),
    Segment("cable", Point(52, -1), Point(-3, -2)),
    Segment("drain", Point(81, 22), Point(78, -19)),
    Segment("post", Point(19, 21), Point(22, 23)),
  ]

  rounded = snapround.round(plan, 10)
  for edge in rounded.edges {
    labels = edge.originals.map(original => original.label).join(", ")
    Console.print("{show(edge.from)} to {show(edge.to)}: {labels}")
  }

  for dot in rounded.collapsed { Console.print("{dot.label} collapsed to {show(dot.at)}") }

  // A path is one segment's new course, for rebuilding a polyline or a polygon.
  Console.print("the road goes through {rounded.paths[0].map(show).join(" ")}")
}
