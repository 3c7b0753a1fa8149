const node_count = 6

type Small = Id where it < node_count

type Step =
  | toggle(Small, Small)
  | link(Small, Small, Bool)
  | merge(Small, Small)
  | split(List<Small>)

test "no choice of links, merges or splits changes the edges" (steps: List<Step>) {
  var encoding = Encoding(), matrix = [[false; node_count]; node_count]
  ids = List.filled_by(node_count, _ => encoding.add_node())
  for step in steps {
    group_of = encoding.groups.group_of
    match step {
      :toggle(a, b) => if a != b {
        encoding.toggle_edge(a, b)
        matrix[a][b] = not matrix[a][b]
        matrix[b][a] = matrix[a][b]
      }
      :link(a, b, is_linked) => encoding.set_link(group_of[a], group_of[b], is_linked)
      :merge(a, b) => if group_of[a] != group_of[b] { encoding.merge(group_of[a], group_of[b]) }
      :split(named) => if named.first() is some(first) {
        group = group_of[first]
        nodes = ids.filter(id => group_of[id] == group and named.any(node => node == id))
        if nodes.size < encoding.groups.members[group].size { _ = encoding.split(group, nodes) }
      }
    }

    for a in ids {
      expect encoding.neighbors(a).sorted() == ids.filter(b => matrix[a][b])
      expect ids.all(b => encoding.has_edge(a, b) == matrix[a][b])
    }
  }
}

test "a path in one group is two listed edges, or a link and one missing edge" {
  var path = Encoding()
  for _ in 0..3 { _ = path.add_node() }
  path.toggle_edge(0, 1)
  path.toggle_edge(1, 2)
  path.merge(0, 1)
  path.merge(0, 2)
  expect path.links.size == 0 and path.exceptions.size == 2

  path.set_link(0, 0, true)
  expect path.links.size == 1 and path.exceptions.size == 1 and path.exceptions.has(0, 2)
}
