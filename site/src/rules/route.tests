test "each of the nine routes comes up" {
  var rng = random.new(1)
  expect Set.of(List.filled_by(200, _ => Route.drawn(edit rng).tunnels)).size == 9
}
