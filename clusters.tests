fn cluster(take roles: List<Size>, take items: List<Size>) -> Cluster { Cluster { roles, items } }

fn split_all(candidates: [List<Size>], item_count: Size) -> List<Cluster> {
  split(candidates, List.filled(candidates.size, true), List.filled(item_count, true))
}

test "roles that share no item are apart, in the order of the roles" {
  expect split_all([[2], [], [0, 1]], 4)
    == [cluster([0], [2]), cluster([1], []), cluster([2], [0, 1])]
}

test "a later role joins two clusters, around one that's between them" {
  expect split_all([[3], [1], [0], [0, 2], [2, 3]], 4)
    == [cluster([0, 2, 3, 4], [0, 2, 3]), cluster([1], [1])]
}

test "a role that isn't a member links nothing" {
  expect split([[0], [0, 1, 2], [1]], [true, false, true], [true, true, true])
    == [cluster([0], [0]), cluster([2], [1])]
}

test "an item that isn't a link joins nothing, and isn't listed" {
  expect split([[0, 2], [1, 2]], [true, true], [true, true, false])
    == [cluster([0], [0]), cluster([1], [1])]
}

test "a long path leads to the first role, and is halved on the way" {
  var forest = Forest.new(5)
  for role in reverse 0..4 { forest.join(role, role + 1) }
  expect forest.first_of(4) == 0 and forest.parents == [0, 0, 0, 2, 2]
}
