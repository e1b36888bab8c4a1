// The page's state: which snapshot is open, and which of its objects is centered.
import ./facts { object_facts }
import ./heap/experiment { Experiment }
import ./heap/snapshot { ObjectId }
import ./samples/samples { Sample }

pub var experiment = Experiment(Sample.gallery.snapshot())
pub var centered: ObjectId = Sample.gallery.suspect_id()

pub live centered_object = object_facts(@experiment, @centered)

pub fn center(object: ObjectId) { @centered = object }
