import ./sketch { at, point, positions }

test "a way's nodes become links" {
  nodes = Nodes(positions([["10,0", "10,20"]]))
  expect nodes.links(["10,20", "10,0", "0,0"], "Elm Street") == [
    Link { from: 2, to: 1, line: Segment { from: point(10, 20), to: point(10, 0) } },
    Link { from: 1, to: 0, line: Segment { from: point(10, 0), to: point(0, 0) } },
  ]
}

test "nodes that are missing, too far or on top of each other are refused" {
  expect Nodes(Map()) fails :no_nodes
  expect Nodes(positions([["0,200001"]])) fails :too_far("0,200001")

  nodes = Nodes(Map.of_pairs<Text, Position>([("a", at(0, 0)), ("b", at(0, 0))]))
  expect nodes.links(["a", "c"], "Elm Street") fails :unknown_node("Elm Street", "c")
  expect nodes.links(["a", "b"], "Elm Street") fails :no_length("Elm Street", "b")
}

test "a street has to say whether it's one-way, and have a usable name, speed and length" {
  good = `{"name":"Elm","nodes":["a","b"],"one_way":true,"speed_kmh":30}`
  expect json.decode_strict<Street>(good).one_way
  (from, to) =
    each((`"one_way":true,`, ""), ("Elm", " "), ("Elm", `E\n`), ("30", "0"), (`,"b"`, ""))
  expect json.decode_strict<Street>(good.replace(from, to)) fails json.Error { .. }
}
