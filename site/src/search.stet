import text_search
import ./heap/experiment { Experiment }
import ./heap/snapshot { ObjectId }

const max_matches = 8

// The objects whose name or type has `query` in it. An exact name comes first, so that any object
// can be found, and then those that retain the most.
pub fn find_objects(experiment: Experiment, query: Str) -> List<ObjectId> {
  wanted = query.trim()
  objects = experiment.snapshot.objects
  var found = experiment.snapshot.object_ids().filter(id => {
    text_search.contains(objects[id].name, wanted) or text_search.contains(objects[id].kind, wanted)
  })

  found.sort_by(id => (objects[id].name != wanted, -experiment.now.retained[id]))
  found.truncate(max_matches)
  found
}
