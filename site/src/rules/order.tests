type Id = Int where 1 <= it <= 6

// Whether some job waits for itself, found by joining links end to end until nothing is new.
fn waits_for_itself(links: [Link]) -> Bool {
  var reached = Set.of(links), size = -1
  while reached.size != size {
    size = reached.size
    for one in copy reached {
      for other in links {
        if one.waits_for == other.job { reached.add(Link { ..one, waits_for: other.waits_for }) }
      }
    }
  }

  reached.any(link => link.job == link.waits_for)
}

test "a loop is found just when a job waits for itself, and only its own jobs are named" (
  pairs: List<(Id, Id)>,
  first: Id?,
) {
  for size in 0..=min(pairs.size, 12) {
    links = pairs[..size].map(((job, waits_for)) => Link { job, waits_for })
    found = find_loop(links, first: first.map(id => Int(id)))
    expect has_loop(links) == waits_for_itself(links) and has_loop(links) == not found.is_empty()
    expect Set.of(found).size == found.size
    for i, job in found {
      expect links.has(Link { job, waits_for: found[(i + 1) % found.size] })
    }
  }
}

test "two ways to the same job aren't a loop" {
  links =
    [(4, 2), (4, 3), (2, 1), (3, 1), (3, 1)].map(((job, waits_for)) => Link { job, waits_for })
  expect not has_loop(links)
  expect find_loop(links.list() + [Link { job: 1, waits_for: 3 }], first: 1) == [1, 3]
}
