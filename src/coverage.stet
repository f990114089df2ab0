// Every edge has to be joined or declared finished exactly once.
import ./garment { DirectedEdge, Garment, Seam }

spec fn times_in(path: [DirectedEdge], edge: Int) -> Int {
  path.count(directed => directed.edge == edge)
}

spec fn times_joined(seams: [Seam], edge: Int) -> Int {
  seams.sum(seam => times_in(seam.first, edge) + times_in(seam.second, edge))
}

pub spec fn times_listed(garment: Garment, edge: Int) -> Int {
  times_joined(garment.seams, edge) + times_in(garment.finished, edge)
}

pub type Role = seam(Text) | finished

fn add_seam(edit roles: [List<Role>], name: Str, path: [DirectedEdge]) {
  claim every edge in 0..roles.size {
    roles[edge].size == (old roles)[edge].size + times_in(path, edge)
  }

  for directed in path { roles[directed.edge].push(:seam(name)) }
}

// What each edge is used for.
fn roles_by_edge(garment: Garment) -> List<List<Role>> {
  claim result.size == garment.edges.size
  claim every edge in 0..result.size { result[edge].size == times_listed(garment, edge) }

  var roles = List.filled(garment.edges.size, List<Role>())
  for at, seam in garment.seams {
    invariant every edge in 0..roles.size {
      roles[edge].size == times_joined(garment.seams[..at], edge)
    }

    add_seam(edit roles, seam.name, seam.first)
    add_seam(edit roles, seam.name, seam.second)
  }

  for at, directed in garment.finished {
    invariant every edge in 0..roles.size {
      roles[edge].size == times_joined(garment.seams, edge) + times_in(garment.finished[..at], edge)
    }

    roles[directed.edge].push(:finished)
  }

  roles
}

pub data Misused { edge: Int, roles: List<Role> }

pub fn misused_edges(garment: Garment) -> List<Misused> {
  claim every edge in 0..garment.edges.size {
    result.any(misused => misused.edge == edge) == (times_listed(garment, edge) != 1)
  }

  claim every misused in result { 0 <= misused.edge < garment.edges.size }

  roles = roles_by_edge(garment)
  List
    .filled_by(roles.size, edge => Misused { edge, roles: roles[edge] })
    .filter(each_edge => each_edge.roles.size != 1)
}
