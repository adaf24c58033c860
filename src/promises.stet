// The rules in NOTES.md, as proofs state them. They're in terms of the map's file, and a node's
// point is where its position falls on the flat map.
import ./city { City }
import ./footpaths { is_on_path }
import ./geometry { Point, Segment }
import ./map_file { Link }
import ./network { Place, Route }
import ./streets { meets_a_street }
import ./walking { follows }

part proofs/promises

// The way from the pin meets no street. From there the walk keeps to mapped paths, and only a
// crossing meets a street at its own level.
pub spec fn crosses_only_at_crossings(city: City, pin: Point, walk: Route) -> Bool {
  not meets_a_street(Segment { from: pin, to: walk.from }, none, city.map.streets, city.nodes)
    and every i, edge in walk.edges {
      is_on_path(edge, city.map.paths, city.nodes) and {
        path = city.map.paths[edge.way]
        path.crossing or not meets_a_street(walk.line(i), path.level, city.map.streets, city.nodes)
      }
    }
}

// No path of the walk has steps. Nor does the way from the pin meet any that are on the ground,
// except in its last 2 cm, since a ramp may begin at the top of a flight.
pub spec fn avoids_steps(city: City, pin: Point, walk: Route) -> Bool {
  (every edge in walk.edges {
    city.map.paths.get(edge.way) is some(path) and not path.steps
  })
    and every path in city.map.paths {
      every link: Link {
        if path.steps
            and path.level == 0
            and city.nodes.is_along(link, path.nodes, may_go_back: false) {
          Segment { from: pin, to: walk.from }.meets_only_at_its_end(link.line)
        }
      }
    }
}
