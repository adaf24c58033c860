// From what each module claims of its own edges to the promises about the map.
part of promises

pub proof fn walk_is_safe(city: City, avoid_steps: Bool, pin: Point, start: Place, walk: Route) {
  spec network = city.footpaths.network(avoid_steps)

  require follows(walk, network, start)
  require city.footpaths.is_safe_start(city.streets, pin, avoid_steps, start)

  claim crosses_only_at_crossings(city, pin, walk)
  claim if avoid_steps { avoids_steps(city, pin, walk) }

  city.streets.have_every_link(
    city.map.streets,
    city.nodes,
    Segment { from: pin, to: walk.from },
    none,
  )
  prove every i, edge in walk.edges {
    is_on_path(edge, city.map.paths, city.nodes) and {
      path = city.map.paths[edge.way]
      path.crossing or not meets_a_street(walk.line(i), path.level, city.map.streets, city.nodes)
    }
  } by {
    prove is_on_path(edge, city.map.paths, city.nodes)
    prove i == 0 or walk.line(i) == edge.link.line
    prove walk.line(i).to == edge.link.line.to
    prove city.map.paths[edge.way].crossing
        or not city.streets.meets(walk.line(i), city.map.paths[edge.way].level) by {
      cases i == 0
    }

    city.streets.have_every_link(
      city.map.streets,
      city.nodes,
      walk.line(i),
      city.map.paths[edge.way].level,
    )
  }
}
