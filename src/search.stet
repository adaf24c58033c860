// Dijkstra's search, proved to find the quickest paths. Its caller works out the steps from each
// node as they're needed, so the whole graph is only there for proofs.

part proofs/search

// A path's first step is from no node. `edge` is for the caller's own use.
pub data Step { from: Size?, to: Size, ms: u32, edge: Size = 0 }

pub spec data Trail { steps: List<Step> }

pub spec fn is_path(graph: [Step], steps: [Step], goal: Int) -> Bool {
  steps.size > 0
    and steps[0].from is none
    and (every step in steps { graph.has(step) })
    and (every i in 1..steps.size { steps[i].from == steps[i - 1].to })
    and steps[steps.size - 1].to == goal
}

pub spec fn time_of(steps: [Step]) -> Int { steps.sum(step => step.ms) }

// Whether some path to the goal takes this long, and none takes less.
pub spec fn is_quickest(graph: [Step], goal: Int, ms: Int) -> Bool {
  opaque
  (any trail: Trail {
    is_path(graph, trail.steps, goal) and time_of(trail.steps) == ms
  })
    and every trail: Trail {
      if is_path(graph, trail.steps, goal) { ms <= time_of(trail.steps) }
    }
}

pub spec fn are_steps_from(graph: [Step], from: Size?, steps: [Step]) -> Bool {
  (every step in steps { step.from == from and graph.has(step) }) and every step in graph {
    if step.from == from { steps.has(step) }
  }
}

// The best path to a node so far: its time, and its last step. It has no optional parts, since a
// search spends much of its time clearing a list of these.
data Label { ms: Int, from_plus_one: u32, edge: u32, trail: ProofOnly<List<Step>> }

fn Label.from(self) -> Size? {
  if @from_plus_one == 0 { none } else { @from_plus_one - 1 }
}

const page_size = 256

// A page has the labels of that many nodes in a row, and is empty until one of them is met. So a
// short search costs little, whatever its nodes' numbers. One that's always short is quicker still
// with a map.
type Labels = dense(pages: List<List<Label>>) | sparse(Map<Size, Label>)

fn Labels.get(self, node: Size) -> Label? {
  match self {
    :dense(pages) => {
      label = try (try pages.get(node / page_size)).get(node % page_size)
      if label.ms >= 0 { label } else { none }
    }
    :sparse(map) => map.get(node)
  }
}

// Returns where the label is kept.
fn Labels.put(edit self, node: Size, label: Label) -> Size {
  require label.ms >= 0
  claim every other: Size {
    @get(other) == if other == node { label } else { (old self).get(other) }
  }

  match edit self {
    :dense(pages) => {
      pages.grow_to(node / page_size + 1, [])
      edit page = pages[node / page_size]
      page.grow_to(page_size, Label { ms: -1, from_plus_one: 0, edge: 0, trail: proof_only([]) })
      page[node % page_size] = label
      node
    }
    :sparse(map) => {
      map[node] = label
      map.position(node) else panic("it was just put there")
    }
  }
}

// A tie goes by where the labels are kept, so that a request always gets the same route.
data Entry { ms: Int, slot: u32, node: u32 }

fn is_before(a: Entry, b: Entry) -> Bool { a.ms < b.ms or (a.ms == b.ms and a.slot < b.slot) }

// `radius` is the time to the node that was visited last.
type Frontier {
  labels: Labels,
  queue: Heap<Entry> = Heap(),
  radius: Int = 0,
  visited: ProofOnly<List<Size>> = proof_only([]),
}

// Keeps the step if it makes the best path so far to its end. `before` is the path that it adds to.
fn Frontier.try_step(
  edit self,
  graph: ProofOnly<List<Step>>,
  before: ProofOnly<List<Step>>,
  step: Step,
) {
  proved require @is_sound(graph) and graph.has(step) and @is_path_so_far(before, step.from)
  claim @is_sound(graph) and @has_tried(step, @radius) and @improves_on(old self)

  ms = @radius + step.ms
  if @labels.get(step.to) is some(known) and known.ms <= ms { return }
  label = Label {
    ms,
    from_plus_one: if step.from is some(node) { u32(node + 1) } else { 0 },
    edge: u32(step.edge),
    trail: proof_only(before + [step]),
  }

  spec was = self
  slot = @labels.put(step.to, label)
  @queue.push(Entry { ms, slot: u32(slot), node: u32(step.to) }, is_before)
  prove is_label_of(graph, was.labels, was.visited, step.to, label)
  prove not @visited.has(step.to)
}

fn Frontier.try_steps(
  edit self,
  graph: ProofOnly<List<Step>>,
  before: ProofOnly<List<Step>>,
  steps: [Step],
) {
  proved require @is_sound(graph)
  proved require every step in steps { graph.has(step) and @is_path_so_far(before, step.from) }
  claim @is_sound(graph)
    and @improves_on(old self)
    and every step in steps { @has_tried(step, @radius) }

  for step in steps {
    invariant @is_sound(graph) and @improves_on(old self)

    @try_step(graph, before, step)
  }
}

// An entry is left in the queue when its node gets a better one, and is dropped here.
fn Frontier.visit_nearest(edit self, graph: ProofOnly<List<Step>>) -> Size? {
  proved require @is_sound(graph)
  claim @is_sound(graph) and identical(@labels, old @labels)
  claim if result is some(node) {
    @visited == old @visited + [node] and @labels.get(node) is some(label) and label.ms == @radius
  } else {
    @visited == old @visited and @queue.size == 0
  }

  loop {
    invariant @is_sound(graph) and identical(@labels, old @labels) and @visited == old @visited

    entry = try @queue.pop(is_before)
    if @labels.get(entry.node) is some(label) and label.ms == entry.ms {
      @radius = entry.ms
      @visited = proof_only(@visited + [Size(entry.node)])
      return entry.node
    }
  }
}

// Call `next` for each node in turn, and give `follow` the steps from it.
pub type Search {
  frontier: Frontier,
  pub readonly graph: ProofOnly<List<Step>>,
  pub readonly current: ProofOnly<Size?> = proof_only(none),  // visited, but not yet followed
}
  claim @frontier.is_sound(@graph) and @frontier.has_followed(@graph, except: @current)

pub spec fn Search.visited(self) -> [Size] { @frontier.visited }

// Whether it has visited every node that can be reached in less than this time, or at all.
pub spec fn Search.has_visited_all(self, before_ms: Int?) -> Bool {
  opaque
  every node: Size {
    every trail: Trail {
      if is_path(@graph, trail.steps, node)
          and (before_ms is none or (before_ms is some(limit) and time_of(trail.steps) < limit)) {
        @visited().has(node)
      }
    }
  }
}

pub type Spread = wide | local

pub fn Search.new(graph: ProofOnly<List<Step>>, first_steps: [Step], spread: Spread) -> Search {
  proved require are_steps_from(graph, none, first_steps)
  claim result.graph == graph and result.current is none and result.visited().size == 0

  var frontier = Frontier { labels: if spread is :wide { :dense([]) } else { :sparse(Map()) } }
  frontier.try_steps(graph, proof_only([]), first_steps)
  Search { frontier, graph }
}

// Returns the nearest node that hasn't been visited, and the time to it.
pub fn Search.next(edit self) -> (Size, Int)? {
  proved require @current is none
  claim @graph == old @graph
  claim if result is some((node, ms)) {
    @current == node
      and @visited() == (old self).visited() + [node]
      and is_quickest(@graph, node, ms)
      and @has_visited_all(ms)
  } else {
    @current is none and @visited() == (old self).visited() and @has_visited_all(none)
  }

  node = @frontier.visit_nearest(@graph) else {
    proof near_nodes_are_visited(self, none)
    return none
  }

  @current = proof_only(node)
  proof visited_label_is_quickest(self, node)
  (node, @frontier.radius)
}

pub fn Search.follow(edit self, steps: [Step]) {
  proved require @current is not none and are_steps_from(@graph, @current, steps)
  claim @graph == old @graph and @current is none and @visited() == (old self).visited()

  @frontier.try_steps(@graph, proof_only(@frontier.trail_to(@current)), steps)
  @current = proof_only(none)
}

pub fn Search.ms_to(self, node: Size) -> Int? {
  claim if @visited().has(node) { result is some(ms) and is_quickest(@graph, node, ms) } by {
    visited_label_is_quickest(self, node)
  }

  claim every before_ms: Int? {
    if @has_visited_all(before_ms)
        and result is some(ms)
        and (before_ms is none or (before_ms is some(limit) and ms < limit)) {
      @visited().has(node)
    }
  }

  @frontier.labels.get(node)?.ms
}

pub fn Search.path_to(self, goal: Size) -> List<Step> {
  proved require @visited().has(goal)
  claim is_path(@graph, result, goal) and is_quickest(@graph, goal, time_of(result))

  labels = @frontier.labels
  var steps = List<Step>(), next: Size? = goal
  while next is some(to) {
    invariant next is none or (next is some(node) and @visited().has(node))
    invariant @frontier.trail_to(next) + steps.reversed() == @frontier.trail_to(goal)

    label = labels.get(to) else panic("a path's nodes have labels")
    from = label.from()
    ms_before = if from is some(node) {
      (labels.get(node) else panic("a path's nodes have labels")).ms
    } else {
      0
    }

    step = Step { from, to, ms: u32(label.ms - ms_before), edge: label.edge }
    prove label.trail == @frontier.trail_to(from) + [step]
    steps.push(step)
    next = from
  }

  steps.reverse()
  prove steps == @frontier.trail_to(goal)
  proof visited_label_is_quickest(self, goal)
  steps
}
