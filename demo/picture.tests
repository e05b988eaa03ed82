import ./star { Vector }

fn stars_at(x: F32, y: F32, count: Size) -> List<Star> {
  List.filled(count, Star { position: Vector { x, y }, mass: 1.0 })
}

test "a crowd is drawn darker than a lone star, and a star outside the frame isn't drawn" {
  stars = stars_at(-5.95, 3.8, 1) + stars_at(0.01, -0.01, 5000) + stars_at(-6.05, 0.0, 9)
  lines = draw(stars).split('\n').list()
  expect lines.size == rows
  expect lines[0] == "." and lines[16] == " ".repeat(50) + "@"
  expect lines.count(line => not line.is_empty()) == 2
}
