// Lemmas that count the controls which are still waiting for a label.

part of assignment

proof fn one_fewer(
  before: Map<Text, Text>,
  after: Map<Text, Text>,
  id: Text,
  label: Text,
  controls: [Control],
) {
  require adds(before, after, id, label), has_distinct_ids(controls)
  claim unlabeled_count(after, controls)
    == unlabeled_count(before, controls) - Int(controls.any(control => control.id == id))

  if controls.find_where(control => control.id == id) is some(at) {
    count_differs_at(
      controls,
      at,
      control => not before.has(control.id),
      control => not after.has(control.id),
    )
  } else {
    count_same(
      controls,
      control => not before.has(control.id),
      control => not after.has(control.id),
    )
  }
}

// The control at `rank` counts among the first `shorts` or among the rest, until it's served.
proof fn one_served(
  before: Map<Text, Text>,
  after: Map<Text, Text>,
  waiting: [Control],
  shorts: Size,
  rank: Size,
) {
  require shorts <= waiting.size, rank < waiting.size, has_distinct_ids(waiting)

  spec id = waiting[rank].id

  require not before.has(id)
  require if after.get(id) is some(label) {
    adds(before, after, id, label)
  } else {
    identical(after, before)
  }

  claim unlabeled_count(before, if rank < shorts { waiting[..shorts] } else { waiting[shorts..] })
    > 0
  claim unlabeled_count(after, waiting[..shorts])
    == unlabeled_count(before, waiting[..shorts]) - Int(after.has(id) and rank < shorts)
  claim unlabeled_count(after, waiting[shorts..])
    == unlabeled_count(before, waiting[shorts..]) - Int(after.has(id) and rank >= shorts)

  prove if rank < shorts {
    waiting[..shorts][rank].id == id
  } else {
    waiting[shorts..][rank - shorts].id == id
  }

  if after.get(id) is some(label) {
    one_fewer(before, after, id, label, waiting[..shorts])
    one_fewer(before, after, id, label, waiting[shorts..])
  }
}
