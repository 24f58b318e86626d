const shots = [
  Shot { x: 0.0, y: 0.0, span: 112_000.0 },
  Shot { x: 9_000.0, y: 20_000.0, span: 40.0 },
  Shot { x: 9_000.0, y: 20_000.0, span: 0.02 },
  Shot { x: -50_000.0, y: 3.0, span: 0.02 },
]

fn looks_like(shot: Shot, other: Shot) -> Bool {
  (shot.x - other.x).hypot(shot.y - other.y) + (shot.span - other.span).abs() < other.span / 100.0
}

test "a glide leaves and arrives with no jolt" {
  (from, to) = (shots[each(0..4)], shots[each(0..4)])
  glide = Glide(from, to)
  expect looks_like(glide.at(0.0001), from) and looks_like(glide.at(0.9999), to)
}

expect Glide(shots[2], shots[3]).at(0.5).span > 50_000.0
