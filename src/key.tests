const clock: Border = Border { mark_count: 12 }

test "a caption gives the line's marks in order, and the side to look from" {
  front = caption(clock, :real(Mirror { from: 2, to: 8 })).xml()
  back = caption(clock, :real(Mirror { from: 8, to: 2 })).xml()
  expect front.contains(">Mirror from 2 to 8<") and front.contains(">Look from 5.<")
  expect back.contains(">Mirror from 2 to 8<") and back.contains(">Look from 11.<")
}

test "the shade runs clockwise from the mirror's end back to its start" {
  expect shade(clock, Mirror { from: 12, to: 3 }).xml().contains("M 30 0 A 30 30 0 1 1 0 -30 Z")
  expect shade(clock, Mirror { from: 3, to: 12 }).xml().contains("M 0 -30 A 30 30 0 0 1 30 0 Z")
}

expect explanation(:swapped(:red, :light_blue)) == "The red and the light blue have swapped."
expect explanation(:moved(:green)) == "The green piece has moved."

test "a diagram has the mirror on its marks, and the eye on the side that's seen" {
  master = Puzzle.new(1, :medium).master
  from_right = diagram(master, :real(Mirror { from: 12, to: 6 })).xml()
  expect from_right.contains(`<line x1="0" y1="-30" x2="0" y2="30"`)
  expect from_right.contains("translate(45 0)")
  expect diagram(master, :real(Mirror { from: 6, to: 12 })).xml().contains("translate(-45 0)")
  expect not diagram(master, :impostor(:moved(:red))).xml().contains("<line")
}
