// The two cases of `Pool.replace_disk` that take more than a rebuild.
part of stripefs

// Fills a new disk while the old one can still cover for damage on the others. That damage is
// repaired on the way, so the files no longer depend on the old disk.
fn Pool.hand_over(edit self, at: Size, take member: Member) -> Walk fails Error {
  spec old_disk = (old @array.members)[at].disk

  require at < @disk_count()
  proved require @is_online(at)

  claim @disk_count() == (old self).disk_count()
  claim if fails :damaged(_) or fails :damaged_in_snapshots(_) { @are_all_online() }

  // The old disk is in its place, with the spare beside it, for the whole of the walk.
  claim before Pool.survey(pool, scope) {
    scope == :files_on(at) and array.covers(pool.array.spare, at) and pool.has_disk(at, old_disk)
  }

  // It only leaves once the walk is over, and never gives way to a disk that has failed. If it
  // stays, it's as it was, unless the catalog was lost and had to be written again.
  claim (@has_disk(at, old_disk) and @health(at).is_stale == (old self).health(at).is_stale)
    or (Pool.survey returned _ and @is_online(at) and @disk(at).sectors == member.disk.sectors)
    or (@disk(at).sectors == old_disk.sectors
      and any Pool.survey(_, _) returned findings { not findings.is_journal_sound })

  // A success means that the walk lost no file, and that no disk missed a write.
  claim if succeeds {
    @is_online(at)
      and @are_others_online(at)
      and any Pool.survey(_, _) returned findings { findings.lost.is_empty() }
  }

  @array.spare = Spare { position: at, member }
  var findings = @survey(:files_on(at))
  spare = @array.spare.take() else panic("a survey leaves the spare in place")
  findings.walk.repairs += spare.member.health.repairs

  // If another disk failed a repair, the old one can only give way to a complete copy.
  if first_offline(@array.members) is some(other) {
    if not spare.member.disk.is_online { fail :offline(at) }
    if not (findings.lost.is_empty() and findings.is_journal_sound) { fail :offline(other) }
  }

  outgoing = replace(edit @array.members[at], spare.member)
  {
    // This leaves a stale disk too far behind to be taken for the new one, should it go back in.
    if outgoing.health.is_stale { @write_labels(@label.generation + 1, newcomer: at) }
    @settle(findings, newcomer: at)
  } catch :offline(_) {
    // The new disk takes each label first, so a sound old one has missed nothing but a new journal.
    @array.members[at] = outgoing
    if not findings.is_journal_sound { @compact() }

    // A walk mends labels too.
    @label.write_to(edit @array.members, :all_but(at))
    fail :offline(at)
  }

  require_all_online(@array.members)
  findings.outcome()
}

// Rebuilds an interrupted pool, which stays interrupted if any disk is left offline.
fn Pool.resume(edit self) -> Walk fails Error {
  claim if fails :damaged(_) or fails :damaged_in_snapshots(_) { @are_all_online() }

  // Some labels may point to the unfinished change, whose stripes are free space again. They have
  // to be overruled before anything is written there.
  claim before Pool.rebuild(_) { Pool.get_ahead returned _ }

  @get_ahead() catch _ {
    fail :offline(first_offline(@array.members) else panic("only offline disks stop the labels"))
  }

  @is_interrupted = false
  @rebuild() catch e {
    @is_interrupted = first_offline(@array.members) is not none
    fail e
  }
}
