// Moves the labels on, which is what makes anything else that was written take effect.
part of stripefs

// Points the labels at the journal's end.
fn Pool.write_labels(edit self, generation: Int, newcomer: Size? = none) fails Error {
  claim if fails {
    if @has_lost(newcomer) { fails :offline(_) } else { fails :interrupted }
  }

  claim @spares(old self)

  next = Label { ..@label, generation, head: @journal.blocks.last() }
  publish(next, edit @array, newcomer, edit @is_interrupted)
  @label = next
}

// A disk that's away may hold an unfinished change, one generation ahead. Going two ahead keeps
// that from ever being taken for the newest. Each generation is written in turn, so that a power
// failure here can't leave a disk more than one ahead either.
fn Pool.get_ahead(edit self) fails Error {
  newest = @label.generation
  for generation in newest..=newest + 2 { @write_labels(generation) }
}

// Starts the journal again from a checkpoint of the catalog. The old journal is freed only once the
// labels have moved on.
fn Pool.compact(edit self, newcomer: Size? = none) fails Error {
  claim if fails {
    if @has_lost(newcomer) { fails :offline(_) } else { fails :interrupted }
  }

  claim if fails { @journal.blocks == old @journal.blocks }
  claim @spares(old self)
  claim before Array.write(_, start, record) { (old self).is_clear(start, record.size) }

  proof free_space_is_clear(self)
  var fresh = Journal.new()
  fresh.append(edit @array, edit @ledger, @label.record_size, @catalog.checkpoint())
  next = Label { ..@label, generation: @label.generation + 1, head: fresh.blocks.last() }
  publish(next, edit @array, newcomer, edit @is_interrupted) catch e {
    fresh.cut_back(edit @ledger, 0)
    fail e
  }

  @journal.cut_back(edit @ledger, 0)
  @journal = fresh
  @label = next
}

// Writes a label to the disks, provided that all but one have every write so far. If a disk that's
// just been put in has failed or fails now, no label changes.
fn publish(next: Label, edit disks: Array, newcomer: Size?, edit is_interrupted: Bool) fails Error {
  require_redundancy(disks.members, newcomer, edit is_interrupted)
  if newcomer is some(at) {
    next.write_to(edit disks.members, :only(at))
    require_redundancy(disks.members, newcomer, edit is_interrupted)
    next.write_to(edit disks.members, :all_but(at))
  } else {
    next.write_to(edit disks.members)
  }

  require_redundancy(disks.members, newcomer, edit is_interrupted)
}

fn require_redundancy(members: [Member], newcomer: Size?, edit is_interrupted: Bool) fails Error {
  claim if succeeds { lack_one_at_most(members) }

  if newcomer is some(at) and not members[at].disk.is_online { fail :offline(at) }
  if has_two_offline(members) {
    is_interrupted = true
    fail :interrupted
  }
}
