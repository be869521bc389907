// Follows chains of links.
import ./directory { Directory }

// Forward goes from a member to its groups and their resources, and backward goes the other way.
pub type Direction = forward | backward

// The nodes that a walk came to, both as a list and as a flag for each node of the directory.
pub data Reached { nodes: List<Size>, has: List<Bool> }

// Finds `start` and every node that a chain joins it to, without using the removed links. No node
// is visited twice, so a circle of groups costs no more than a line of them.
pub fn walk(directory: Directory, removed: [Bool], start: Size, direction: Direction) -> Reached {
  require removed.size == directory.links.size, start < directory.nodes.size

  var nodes: List<Size> = [start], has = List.filled(directory.nodes.size, false), done = 0
  has[start] = true
  while done < nodes.size {
    node = nodes[done]
    for link in links_ahead(directory, node, direction) {
      next = far_end(directory, link, direction)
      if not removed[link] and not has[next] {
        has[next] = true
        nodes.push(next)
      }
    }

    done += 1
  }

  Reached { nodes, has }
}

fn links_ahead(directory: Directory, node: Size, direction: Direction) -> [Size] {
  match direction {
    :forward => directory.links_from[node]
    :backward => directory.links_to[node]
  }
}

fn far_end(directory: Directory, link: Size, direction: Direction) -> Size {
  match direction {
    :forward => directory.links[link].to
    :backward => directory.links[link].from
  }
}
