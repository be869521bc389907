part of export

// Whether `ids` has the position of each node, and nothing else.
spec fn is_index(ids: Map<Node, Size>, nodes: [Node]) -> Bool {
  ids.size == nodes.size
    and (every id, node in nodes { ids.get(node) == id })
    and every node, id in ids { nodes.get(id) == node }
}
