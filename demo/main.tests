import system { FakeStdout }

test "the held figures become shapes, and the others stay freehand" {
  expect draw(Figure.line.samples()).size == 2
  ring = draw(Figure.circle.samples())
  expect ring.first() == ring.last()
  expect draw(Figure.ellipse.samples()).size == 361
  expect draw(Figure.triangle.samples()).size == 4

  // It's drawn at a slant of 2°, and leveled.
  box = draw(Figure.rectangle.samples())
  expect box.size == 5 and box[0].y == box[1].y

  samples = each(Figure.loops, Figure.star).samples()
  expect draw(samples).last()?.position() == samples.last()?.position()
}

test "a mouse's strokes are blunt, unless they're tapered" {
  samples = each(Figure.all).samples()
  expect sign_by_mouse(samples, none).all(point => point.width == 4.0)
  widths = sign_by_mouse(samples, taper).map(point => point.width)
  expect widths.first() == 1.0 and widths.last() == 1.0 and widths.has(4.0)
}

test "the picture is an SVG with a predicted tip in it" {
  var stdout = FakeStdout.new()
  _ = with Console = edit stdout { main() }
  picture = stdout.out.utf8_lossy()
  expect picture.starts_with("<svg") and picture.ends_with("</svg>\n")
  expect picture.count("crimson") == 7
  expect picture.contains("with a taper of 40")
}
