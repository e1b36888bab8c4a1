import text_search
import ./heap/experiment { Experiment }
import ./heap/snapshot { ObjectId }
import ./kinds { kind_title }
import ./subject { Subject }

const max_matches = 8
const max_kind_matches = 4

// Exact names come first, and apart from that, objects come before types.
pub fn find(experiment: Experiment, query: Str) -> List<Subject> {
  wanted = query.trim()
  objects = find_objects(experiment, wanted).map(id => Subject.object(id))
  kinds = find_kinds(experiment, wanted).map(kind => Subject.kind(kind))
  (objects + kinds).sorted_by(subject => match subject {
    :object(id) => experiment.snapshot.objects[id].name != wanted
    :kind(kind) => kind_title(kind) != wanted
  })
}

// The objects whose name or type has `wanted` in it. An exact name comes first, so that any object
// can be found, and then those that retain the most.
fn find_objects(experiment: Experiment, wanted: Str) -> List<ObjectId> {
  objects = experiment.snapshot.objects
  var found = experiment.snapshot.object_ids().filter(id => {
    text_search.contains(objects[id].name, wanted) or text_search.contains(objects[id].kind, wanted)
  })

  found.sort_by(id => (objects[id].name != wanted, -experiment.now.retained[id]))
  found.truncate(max_matches)
  found
}

// The same for types, where those with the most members come next.
fn find_kinds(experiment: Experiment, wanted: Str) -> List<Text> {
  if wanted.is_empty() { return [] }
  kinds = experiment.snapshot.kinds
  var found = kinds.keys().filter(kind => text_search.contains(kind_title(kind), wanted))
  found.sort_by(kind => (kind_title(kind) != wanted, -kinds[kind].size))
  found.truncate(max_kind_matches)
  found
}
