// Why a search misses no star that's properly filed, even in a catalog that isn't sound.
part of search

// A way down to a star, which is at `point`. `nodes` stands for whatever the pages hold.
spec data Trail { nodes: Map<PageNumber, Node>, visits: List<Visit>, star: Star, point: Point }

// Every page that has been read held what the trail says, and it leads from a face to its star.
spec fn Trail.is_true_of(self, pager: Pager) -> Bool {
  (every Pager.read(_, link) returned node { @nodes.get(link.page) == node })
    and known_address(@star)?.point == @point
    and @starts_at_a_face(pager.header.faces)
    and @is_unbroken()
}

spec fn Trail.starts_at_a_face(self, faces: [Link?]) -> Bool {
  any face in 0..min(faces.size, 8) {
    faces[face] is some(link) and @visits.has(Visit { link, region: Region.face(face) })
  }
}

// Each triangle and link on the trail allows for its star, and leads on toward it.
spec fn Trail.is_unbroken(self) -> Bool {
  every visit in @visits {
    visit.may_hold(@star, @point)
      and @nodes.get(visit.link.page) is some(node)
      and @leads_on(visit, node)
  }
}

// The node has the star, or one of its quarters is on the trail.
spec fn Trail.leads_on(self, visit: Visit, node: Node) -> Bool {
  match node {
    :leaf(stars) => stars.has(@star)
    :branch(links) => visit.region.can_split() and any quarter in 0..4 {
      links[quarter] is some(link)
        and @visits.has(Visit { link, region: visit.region.quarter(quarter) })
    }
  }
}

// The answer has the trail's star, or is full of stars that it doesn't outshine.
spec fn Trail.is_answered_by(self, answer: [Star], limit: Int) -> Bool {
  answer.has(@star)
    or (answer.size == limit and every other in answer { not @star.outshines(other) })
}

// The criteria are sure to accept the star. That takes no clearance, since nothing can be said of
// its neighbors.
spec fn Trail.is_wanted_by(self, criteria: Criteria) -> Bool {
  criteria.clearance is none and criteria.admits(@star, @point)
}

// Until a wanted star has been dealt with, some part of its trail is waiting.
spec fn follows_every_trail(
  pager: Pager,
  criteria: Criteria,
  best: Shortlist,
  waiting: [Visit],
) -> Bool {
  every trail: Trail {
    if trail.is_true_of(pager) and trail.is_wanted_by(criteria) {
      is_settled(best, trail.star) or any visit in waiting { trail.visits.has(visit) }
    }
  }
}
