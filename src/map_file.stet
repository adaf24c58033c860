// The map as its JSON file gives it, and the step from nodes' ids to numbers and points.
import json { Json }
import ./geometry { Point, Segment }
import ./position { Position, Projection }
import ./restrictions { Restriction }

// Names go in replies, which have to fit in a datagram.
pub type Name = Text where is_name(it), "must be 1 to 80 bytes, with no control characters"

fn is_name(text: Str) -> Bool {
  not text.is_blank() and text.size <= 80 and text.bytes.all(byte => byte >= ' ')
}

pub type NodeIds = List<Text> where it.size >= 2, "must have at least two nodes"
pub type Speed = Int where 1 <= it <= 200

// A one-way street runs in the order of its nodes. Level 0 is the ground.
pub data Street is Json {
  name: Name,
  nodes: NodeIds,
  one_way: Bool,
  speed_kmh: Speed = 30,
  level: Int = 0,
}

pub type WaitSeconds = Int where 0 <= it <= 3600

// It can be walked both ways. Only a crossing may touch a street at its own level, so a footbridge
// or an underpass is a path at another level.
pub data Footpath is Json {
  name: Name,
  nodes: NodeIds,
  crossing: Bool = false,
  steps: Bool = false,
  wait_seconds: WaitSeconds = 0,  // the usual wait, as at a crossing's lights or for a lift
  level: Int = 0,
}

// A stopping place. The passenger waits at the node, and the car stops beside it on the street.
pub data Curb is Json {
  name: Name,
  node: Text,
  street: Name,
  level: Int = 0,
  no_stopping: List<Restriction> = [],
}

pub type Side = right | left

pub data MapFile is Json {
  time_zone: Text,
  drives_on: Side,
  nodes: Map<Text, Position>,
  streets: List<Street>,
  paths: List<Footpath>,
  curbs: List<Curb>,
}

pub type MapError =
  | unknown_time_zone(Text)
  | no_nodes
  | too_far(node: Text)
  | unknown_node(user: Text, node: Text)
  | no_length(way: Text, node: Text)
  | streets_clash(street: Text, other: Text, from: Text, to: Text)
  | unmarked_crossing(path: Text, street: Text)
  | curb_off_path(curb: Text)
  | curb_off_street(curb: Text)
  | curb_by_other_street(curb: Text, street: Text)

MapError is Shown {
  fn text(self) -> LogLine {
    match self {
      :unknown_time_zone(name) => "there's no time zone {name}"
      :no_nodes => "there are no nodes"
      :too_far(node) => "the node {node} is over 200 km from the first one"
      :unknown_node(user, node) => "there's no node {node}, which {user} uses"
      :no_length(way, node) => "in {way}, the node {node} is at the same place as the one before"
      :streets_clash(street, other, from, to) =>
        "{street} and {other} both join the nodes {from} and {to}, but differ in speed or direction"
      :unmarked_crossing(path, street) => "the path {path} touches {street}, but isn't a crossing"
      :curb_off_path(curb) => "the curb {curb} isn't on a path at its level, apart from a crossing"
      :curb_off_street(curb) => "the curb {curb} is over 30 m from any street at its level"
      :curb_by_other_street(curb, street) =>
        "the curb {curb} is nearer to {street} than to its own street"
    }
  }
}

// A straight part of a street or a path, from one node's number to the next's.
pub data Link { from: Size, to: Size, line: Segment }

pub fn Link.reversed(self) -> Link { Link { from: @to, to: @from, line: @line.reversed() } }

pub data Node { number: Size, point: Point }

pub type Nodes { pub readonly projection: Projection, pub readonly by_id: Map<Text, Node> }
  // No two ids have one number, so ways join only where they share a node.
  claim every id, node in @by_id { @by_id.position(id) == node.number }

// Whether these are the file's nodes, each at its own position.
pub spec fn Nodes.are_at(self, positions: Map<Text, Position>) -> Bool {
  (every id, _ in @by_id { positions.has(id) }) and every id, position in positions {
    @by_id.get(id) is some(node) and @projection.point(position) == node.point
  }
}

// Whether the link runs from the node with one id to the node with the other.
pub spec fn Nodes.joins(self, link: Link, from: Text, to: Text) -> Bool {
  @by_id.get(from) == Node { number: link.from, point: link.line.from }
    and @by_id.get(to) == Node { number: link.to, point: link.line.to }
}

// Whether there's a link from each id to the next, and no other.
pub spec fn Nodes.are_links(self, links: [Link], ids: [Text]) -> Bool {
  links.size == ids.size - 1 and every i, link in links { @joins(link, ids[i], ids[i + 1]) }
}

// Whether the link is a part of the way with these ids, in their order or, if it's allowed, back.
pub spec fn Nodes.is_along(self, link: Link, ids: [Text], may_go_back: Bool) -> Bool {
  any i in 0..ids.size - 1 {
    @joins(link, ids[i], ids[i + 1]) or (may_go_back and @joins(link, ids[i + 1], ids[i]))
  }
}

pub fn Nodes.new(positions: Map<Text, Position>) -> Nodes fails MapError {
  claim if succeeds { result.are_at(positions) }

  projection = Projection { origin: positions.values().first() else fail :no_nodes }
  var by_id = Map<Text, Node>()
  for id, position in positions {
    invariant every done, node in by_id {
      by_id.position(done) == node.number and positions.has(done) and not _rest.has(done)
    }

    point = projection.point(position) else fail :too_far(id)
    by_id[id] = Node { number: by_id.size, point }
  }

  Nodes { projection, by_id }
}

pub fn Nodes.count(self) -> Size { @by_id.size }

// This is slow, and is only for saying what's wrong with a map.
pub fn Nodes.id_of(self, number: Size) -> Text { @by_id.keys()[number] }

// `user` is the name of the street, path or curb that asks.
pub fn Nodes.find(self, id: Str, user: Str) -> Node fails MapError {
  @by_id.get(id) else fail :unknown_node(user, id)
}

pub fn Nodes.links(self, ids: [Text], way: Str) -> List<Link> fails MapError {
  claim if succeeds and ids.size > 0 { @are_links(result, ids) }

  var links = List<Link>()
  for i in 1..ids.size {
    from = @find(ids[i - 1], way)
    to = @find(ids[i], way)
    if from.point == to.point { fail :no_length(way, ids[i]) }
    links.push(Link {
      from: from.number,
      to: to.number,
      line: Segment { from: from.point, to: to.point },
    })
  }

  links
}
