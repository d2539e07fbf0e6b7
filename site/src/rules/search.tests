import ./plant { inlet }

fn link(from: Int, to: Int) -> Link { Link { from: inlet(from), to: inlet(to) } }

test "a search goes only forward, ends on a loop, and finds the shortest way" {
  links = [link(0, 1), link(1, 2), link(2, 3), link(3, 0), link(0, 4), link(4, 3), link(5, 0)]
  paths = explore(links, [inlet(0)])
  expect paths.size == 5 and not paths.has(inlet(5))
  expect paths[inlet(0)].is_empty()
  expect paths[inlet(3)] == [link(0, 4), link(4, 3)]
}
