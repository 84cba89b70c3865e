// Which jobs wait for which, by their ids.

pub data Link { job: Int, waits_for: Int }

// Links that each wait for a job that's held up by another of them, so that none could be first.
pub spec fn is_knot(links: [Link]) -> Bool {
  every link in links {
    any other in links { other.job == link.waits_for }
  }
}

// What's left once every link that could be met has been, which is each loop and all that waits
// for one.
fn largest_knot(links: [Link]) -> List<Link> {
  claim terminates
  claim never panics
  claim is_knot(result) and every link in result { links.has(link) }
  claim every knot: List<Link> {
    if is_knot(knot) and (every link in knot { links.has(link) }) {
      every link in knot { result.has(link) }
    }
  }

  var left = links.list()
  loop {
    decreases left.size

    stuck = still_waiting(left)
    if stuck.size == left.size { return left }
    left = stuck
  }
}

// The links that wait for a job that's waiting itself.
fn still_waiting(links: [Link]) -> List<Link> {
  claim never panics
  claim every link: Link {
    result.has(link) == (links.has(link) and any other in links { other.job == link.waits_for })
  }

  claim result.size < links.size or result == links

  waiting = links.map(link => link.job).sorted()
  links.filter(
    link => waiting.get(waiting.partition_point(id => id < link.waits_for)) == link.waits_for
  )
}

pub fn has_loop(links: [Link]) -> Bool { not largest_knot(links).is_empty() }

pub proof fn fewer_links_make_no_loop(fewer: [Link], links: [Link]) {
  require every link in fewer { links.has(link) }
  claim has_loop(links) or not has_loop(fewer)
}

// Whether each of these jobs waits for the next, and the last waits for the first.
pub spec fn is_loop(ids: [Int], links: [Link]) -> Bool {
  ids.size > 0
    and (every i in 1..ids.size { links.has(Link { job: ids[i - 1], waits_for: ids[i] }) })
    and links.has(Link { job: ids[ids.size - 1], waits_for: ids[0] })
}

// `has_loop` misses none.
pub proof fn every_loop_is_found(ids: [Int], links: [Link]) {
  require is_loop(ids, links)
  claim has_loop(links)

  prove is_knot(links.filter(link => ids.has(link.waits_for)))
}

// The jobs of one loop, which begins with `first` if it can.
pub fn find_loop(links: [Link], first: Int? = none) -> List<Int> {
  claim if has_loop(links) { is_loop(result, links) } else { result.is_empty() }

  knot = largest_knot(links)
  var link = knot.first_where(it => it.job == first) else (knot.first() else return [])
  var path = List<Int>()
  loop {
    invariant knot.has(link)
    invariant every i in 1..path.size { links.has(Link { job: path[i - 1], waits_for: path[i] }) }
    invariant if path.last() is some(last) { links.has(Link { job: last, waits_for: link.job }) }

    if path.find(link.job) is some(at) { return path[at..] }
    path.push(link.job)
    next = link.waits_for
    link = knot.first_where(it => it.job == next) else panic("a knot has no loose end")
  }
}
