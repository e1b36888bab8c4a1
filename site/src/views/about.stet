import ../session

// What's in the open snapshot. The counts let someone check that their text was read as they meant.
pub view About() {
  snapshot = session.experiment.snapshot
  roots = snapshot.objects.count(object => object.is_root)
  weak = snapshot.references.count(reference => reference.is_weak)

  <section class="panel about">
    <h2 class="caption">
      {session.origin.title()} if session.origin is :sample(_) { " · a made-up leak" }
    </h2>
    if session.origin is :sample(sample) { <p>{sample.story()}</p> }
    <small>
      "{snapshot.objects.size.with_noun("object", "objects")} ({roots.with_noun("root", "roots")}), "
      "{snapshot.references.size.with_noun("reference", "references")} ({weak.with_commas()} weak)"
    </small>
  </section>
}
