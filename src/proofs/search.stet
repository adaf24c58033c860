// What's true of a search between its calls, and why that makes its paths the quickest.
part of search

spec fn Frontier.trail_to(self, node: Size?) -> [Step] {
  if node is some(known) and @labels.get(known) is some(label) { label.trail } else { [] }
}

// A label's trail is a real path. It adds one step to the trail of a node that has been visited.
spec fn is_label_of(
  graph: [Step],
  labels: Labels,
  visited: [Size],
  node: Size,
  label: Label,
) -> Bool {
  is_path(graph, label.trail, node) and time_of(label.trail) == label.ms and {
    last = label.trail[label.trail.size - 1]
    last.edge == label.edge
      and if label.from() is some(from) {
        last.from == from
          and visited.has(from)
          and labels.get(from) is some(before)
          and label.trail == before.trail + [last]
          and label.ms == before.ms + last.ms
      } else {
        last.from is none and label.trail == [last] and label.ms == last.ms
      }
  }
}

// The nodes that were visited are within the radius, and the others are queued beyond it.
spec fn Frontier.is_sound(self, graph: [Step]) -> Bool {
  is_heap(@queue.items(), is_before)
    and (every entry in @queue.items() { entry.ms >= @radius })
    and (every node in @visited { @labels.get(node) is some(label) and label.ms <= @radius })
    and (every node: Size {
      if @labels.get(node) is some(label) { is_label_of(graph, @labels, @visited, node, label) }
    })
    and every node: Size {
      if @labels.get(node) is some(label) and not @visited.has(node) {
        any entry in @queue.items() { entry.node == node and entry.ms == label.ms }
      }
    }
}

// Whether the steps lead to the node that was visited last, or it's the search's very start.
spec fn Frontier.is_path_so_far(self, steps: [Step], end: Size?) -> Bool {
  steps == @trail_to(end)
    and if end is some(node) {
      @visited.has(node) and @labels.get(node) is some(label) and label.ms == @radius
    } else {
      @radius == 0
    }
}

// Whether the step's end has a label that's as good as taking the step at this time.
spec fn Frontier.has_tried(self, step: Step, ms: Int) -> Bool {
  @labels.get(step.to) is some(label) and label.ms <= ms + step.ms
}

spec fn Frontier.improves_on(self, earlier: Frontier) -> Bool {
  @radius == earlier.radius
    and @visited == earlier.visited
    and (every node in @visited { @labels.get(node) == earlier.labels.get(node) })
    and every node: Size {
      if earlier.labels.get(node) is some(was) {
        @labels.get(node) is some(now) and now.ms <= was.ms
      }
    }
}

// Whether it has tried every first step, and every step from a node that it has visited.
spec fn Frontier.has_followed(self, graph: [Step], except: Size?) -> Bool {
  (except is none or @is_path_so_far(@trail_to(except), except)) and every step in graph {
    if step.from is some(from) {
      from == except
        or not @visited.has(from)
        or (@labels.get(from) is some(label) and @has_tried(step, label.ms))
    } else {
      @has_tried(step, 0)
    }
  }
}

// Each step of such a path has been tried, so by induction its goal has a label that's as good.
proof fn no_short_path_is_missed(search: Search, steps: [Step], goal: Size) {
  spec frontier = search.frontier

  require is_path(search.graph, steps, goal)
  require time_of(steps) < frontier.radius or (frontier.queue.size == 0 and search.current is none)
  decreases steps.size

  claim frontier.visited.has(goal)
    and frontier.labels.get(goal) is some(label)
    and label.ms <= time_of(steps)

  (before, last) = (steps[..steps.size - 1], steps[steps.size - 1])
  if steps.size > 1 {
    no_short_path_is_missed(search, before, steps[steps.size - 2].to)
  }

  // The node before is inside the radius, so it's been visited and its steps have been followed.
  prove frontier.has_tried(last, time_of(before))
}

proof fn visited_label_is_quickest(search: Search, node: Size) {
  require search.visited().has(node)
  claim search.frontier.labels.get(node) is some(label)
    and is_quickest(search.graph, node, label.ms)

  if search.frontier.labels.get(node) is some(label) {
    prove every trail: Trail {
      if is_path(search.graph, trail.steps, node) { label.ms <= time_of(trail.steps) }
    } by {
      no_short_path_is_missed(search, trail.steps, node)
    }
  }
}

proof fn near_nodes_are_visited(search: Search, before_ms: Int?) {
  require before_ms == search.frontier.radius
    or (search.frontier.queue.size == 0 and search.current is none)
  claim search.has_visited_all(before_ms)

  prove every node: Size {
    every trail: Trail {
      if is_path(search.graph, trail.steps, node)
          and (before_ms is none or (before_ms is some(limit) and time_of(trail.steps) < limit)) {
        search.visited().has(node)
      }
    }
  } by {
    no_short_path_is_missed(search, trail.steps, node)
  }
}

pub proof fn near_node_is_visited(search: Search, before_ms: Int?, node: Size, ms: Int) {
  require search.has_visited_all(before_ms), is_quickest(search.graph, node, ms)
  require before_ms is none or (before_ms is some(limit) and ms < limit)
  claim search.visited().has(node)
}

pub proof fn quickest_is_unique(graph: [Step], goal: Int, a: Int, b: Int) {
  about is_quickest(graph, goal, a), is_quickest(graph, goal, b)
  claim if is_quickest(graph, goal, a) and is_quickest(graph, goal, b) { a == b }
}
