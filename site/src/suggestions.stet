// Which single cuts to try next.
import ./facts { ReferenceFacts, reference_facts }
import ./heap/experiment { Experiment }
import ./heap/snapshot { ReferenceId }

const max_suggestions = 4

// The cuts that would each free the most, skipping needed references, and any whose objects are all
// freed by one above it.
pub fn biggest_cuts(experiment: Experiment, needed: Set<ReferenceId>) -> List<ReferenceFacts> {
  claim every link in result { not needed.has(link.id) }
  claim every link in result { link.is_true_of(experiment) and (link.saving else 0) > 0 }
  claim every later in 0..result.size {
    every earlier in 0..later {
      result[earlier].id != result[later].id
        and not covers(experiment, result[earlier].id, result[later].id)
    }
  }

  // Any other cut that frees some bytes is only left out for one that frees all its objects, or if
  // the list is full of others that free as many bytes.
  claim every id in 0..experiment.snapshot.references.size {
    bytes = experiment.now.saving(id)
    bytes <= 0
      or needed.has(id)
      or (any link in result { covers(experiment, link.id, id) })
      or (result.size == max_suggestions and every link in result { (link.saving else 0) >= bytes })
  }

  savings = List.filled_by(experiment.snapshot.references.size, id => {
    if needed.has(id) { 0 } else { experiment.now.saving(id) }
  })

  chosen = largest(experiment, savings)
  links = chosen.map(id => reference_facts(experiment, id))
  prove every at, link in links {
    link.id == chosen[at] and (link.saving else 0) == savings[link.id]
  }

  links
}

// Of two cuts that each free their target, whether `outer` frees all that `inner` does.
spec fn covers(experiment: Experiment, outer: ReferenceId, inner: ReferenceId) -> Bool {
  above = experiment.snapshot.references.get(outer) else return false
  below = experiment.snapshot.references.get(inner) else return false
  experiment.now.trace.heap.retains(above.to, below.to)
}

// The places of the largest savings, leaving out those of no bytes and those that are covered.
fn largest(experiment: Experiment, savings: [Int]) -> List<ReferenceId> {
  require savings.size == experiment.snapshot.references.size
  claim every id in result { id < savings.size and savings[id] > 0 }
  claim every later in 0..result.size {
    every earlier in 0..later { not covers(experiment, result[earlier], result[later]) }
  }

  claim every id, bytes in savings {
    bytes <= 0
      or (any other in result { covers(experiment, other, id) })
      or (result.size == max_suggestions and every other in result { savings[other] >= bytes })
  }

  ids = largest_first(savings)
  references = experiment.snapshot.references
  var chosen = List<ReferenceId>()
  for at, id in ids {
    invariant every other in chosen {
      other < savings.size
        and savings[other] > 0
        and every later in at..ids.size { savings[other] >= savings[ids[later]] }
    }

    invariant every done in 0..at {
      any other in chosen { covers(experiment, other, ids[done]) }
    }

    if chosen.size == max_suggestions { break }
    if chosen.any(above => experiment.now.retains(references[above].to, references[id].to)) {
      continue
    }

    chosen.push(id)
  }

  chosen
}

fn largest_first(savings: [Int]) -> List<ReferenceId> {
  claim every id in result { id < savings.size and savings[id] > 0 }
  claim every id, bytes in savings { bytes <= 0 or result.has(id) }
  claim every later in 0..result.size {
    every earlier in 0..later { savings[result[earlier]] >= savings[result[later]] }
  }

  var ids = List<ReferenceId>()
  for id, bytes in savings {
    if bytes > 0 { ids.push(id) }
  }

  ids.sort_by(id => -savings[id])
  ids
}
