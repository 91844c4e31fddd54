// Moves the labels on, which is what makes anything else that was written take effect.
part of stripefs

// Points the labels at the journal's end.
fn Pool.write_labels(edit self, generation: Int, newcomer: Size? = none) fails Error {
  claim if fails {
    if @has_lost(newcomer) { fails :offline(_) } else { fails :interrupted }
  }

  claim @spares(old self)

  publish(edit @label, edit @array, generation, @journal, newcomer) catch e { fail @give_up(e) }
}

// A disk that's away may hold an unfinished change, one generation ahead. Going two ahead keeps
// that from ever being taken for the newest. Each generation is written in turn, so that a power
// failure here can't leave a disk more than one ahead either.
fn Pool.get_ahead(edit self) fails Error {
  newest = @label.generation
  for generation in newest..=newest + 2 { @write_labels(generation) }
}

// Starts the journal again from a checkpoint of the catalog. The old journal is freed only once the
// labels have moved on.
fn Pool.compact(edit self, newcomer: Size? = none) fails Error {
  claim if fails {
    if @has_lost(newcomer) { fails :offline(_) } else { fails :interrupted }
  }

  claim if fails { @journal.blocks == old @journal.blocks }
  claim identical(@catalog, old @catalog) and @spares(old self)
  claim @keeps_files(old self, []) by {
    contents.files_stay(@array, old @array, old @ledger, @catalog)
  }

  claim before Array.write(_, start, record) { (old self).is_clear(start, record.size) }

  proof free_space_is_clear(self)
  var fresh = Journal.new()
  fresh.append(edit @array, edit @ledger, @label.record_size, @catalog.checkpoint())
  publish(edit @label, edit @array, @label.generation + 1, fresh, newcomer) catch e {
    fresh.cut_back(edit @ledger, 0)
    fail @give_up(e)
  }

  @journal.cut_back(edit @ledger, 0)
  @journal = fresh
}

// Writes a label that points at a journal's end, provided that all the disks but one have every
// write so far, and then makes it the current one. If a disk that's just been put in has failed or
// fails now, no label changes.
fn publish(edit current: Label, edit disks: Array, generation: Int, chain: Journal, newcomer: Size?)
    fails Error {
  next = Label { ..current, generation, head: chain.blocks.last() }
  require_redundancy(disks.members, newcomer)
  if newcomer is some(at) {
    next.write_to(edit disks.members, :only(at))
    require_redundancy(disks.members, newcomer)
    next.write_to(edit disks.members, :all_but(at))
  } else {
    next.write_to(edit disks.members)
  }

  require_redundancy(disks.members, newcomer)
  current = next
}

// Notes why a write had to stop, and returns that. Only this makes a working pool interrupted.
fn Pool.give_up(edit self, take reason: Error) -> Error {
  if reason is :interrupted { @is_interrupted = true }
  reason
}
