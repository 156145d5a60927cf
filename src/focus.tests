fn parse_for_album(text: Str) -> Map<Text, Point> {
  parse(text, Set<Text>.of(["a.ppm", "at the sea.ppm"]))
}

test "names may have spaces, and blank lines are skipped" {
  points = parse_for_album("3 0 a.ppm\r\n\n10 20 at the sea.ppm")
  expect points.size == 2
  expect points.get("a.ppm") == Point { x: 3, y: 0 }
  expect points.get("at the sea.ppm") == Point { x: 10, y: 20 }
  expect parse_for_album("").is_empty()
}

test "a line that can't be trusted is refused" {
  malformed = each("1", "1 2", "a.ppm 1 2", "-1 2 a.ppm", "1.5 2 a.ppm", "1 99999999 a.ppm")
  expect parse_for_album("\n{malformed}") fails BadLine { number: 2, mistake: :malformed }
  expect parse_for_album("1 2 a.ppm\n3 4 a.ppm") fails BadLine { number: 2, mistake: :repeated }
  expect parse_for_album("1 2 a.pmm") fails BadLine { number: 1, mistake: :no_such_picture }
}
