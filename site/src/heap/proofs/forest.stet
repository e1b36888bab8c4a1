part of forest

pub proof fn under_is_transitive(
  trace: Trace,
  owners: [ObjectId?],
  low: Int,
  middle: Int,
  high: Int,
) {
  require is_under(trace, owners, low, middle) and is_under(trace, owners, middle, high)
  decreases trace.rank_of(low) + 1
  claim is_under(trace, owners, low, high)

  if low != middle and owners[low] is some(owner) {
    under_is_transitive(trace, owners, owner, middle, high)
  }
}

proof fn under_is_later(trace: Trace, owners: [ObjectId?], object: Int, holder: Int) {
  decreases trace.rank_of(object) + 1
  claim if object != holder and is_under(trace, owners, object, holder) {
    0 <= trace.rank_of(holder) < trace.rank_of(object)
  }

  if object != holder
      and is_under(trace, owners, object, holder)
      and owners[object] is some(owner) {
    under_is_later(trace, owners, owner, holder)
  }
}

proof fn shortcut_skips_nothing(
  trace: Trace,
  owners: [ObjectId?],
  object: Int,
  above: Int,
  holder: Int,
) {
  require is_under(trace, owners, object, above)
  decreases trace.rank_of(object) + 1
  claim if trace.rank_of(above) >= trace.rank_of(holder) {
    is_under(trace, owners, object, holder) == is_under(trace, owners, above, holder)
  }

  under_is_later(trace, owners, object, above)
  if object != above and owners[object] is some(owner) {
    shortcut_skips_nothing(trace, owners, owner, above, holder)
  }
}
