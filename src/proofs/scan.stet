// Words for how far a scan has come without losing a hit.
part of scan

spec fn has_candidate(candidates: [Candidate], start: Int) -> Bool {
  any candidate in candidates { candidate.start == start }
}

// Whether each hit among the first `count` starts is a candidate.
spec fn Query.keeps(
  self,
  starts: [Size],
  count: Int,
  candidates: [Candidate],
  planes: Planes,
) -> Bool {
  every at in 0..min(count, starts.size) {
    if @is_hit(planes, starts[at]) { has_candidate(candidates, starts[at]) }
  }
}

// Whether each hit among the first `count` candidates has been found.
spec fn Query.finds(
  self,
  candidates: [Candidate],
  count: Int,
  hits: [Hit],
  planes: Planes,
  origin: Int,
) -> Bool {
  every at in 0..min(count, candidates.size) {
    if @is_hit(planes, candidates[at].start) { has_hit(hits, origin + candidates[at].start) }
  }
}

spec fn is_chosen(hit: Hit, group: [Candidate], chosen: Mask, costs: Costs, origin: Int) -> Bool {
  any k in 0..min(group.size, lanes) {
    has_lane(chosen, k)
      and hit.start == origin + group[k].start
      and is_distance(hit.distance, costs[k])
  }
}
