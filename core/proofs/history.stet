// Lemmas about what snapshots show.
part of history

// Snapshots that have the same versions of a name show the same, if those after them do.
proof fn alike_back_to(
  now: History,
  before: History,
  from: Int,
  to: Int,
  shift: Int,
  name: Text,
  live: File?,
  was: File?,
) {
  require 0 <= from <= to <= now.snapshots.size, shift >= 0, to + shift <= before.snapshots.size
  require every at in from..to { now.version(at, name) == before.version(at + shift, name) }
  require now.shows(to, name, live) == before.shows(to + shift, name, was)
  decreases to - from

  claim every at in from..=to {
    now.shows(at, name, live) == before.shows(at + shift, name, was)
  }

  if from < to {
    alike_back_to(now, before, from + 1, to, shift, name, live, was)
  }
}

proof fn the_rest_show_the_same(
  now: History,
  before: History,
  gone: Int,
  live: SortedMap<Text, File>,
) {
  spec size = now.snapshots.size

  require now.has_merged(gone, before)

  claim now.lacks_only(gone, before, live)

  prove every name: Text {
    every at in 0..size {
      now.shows(at, name, live.get(name))
        == before.shows(at + Int(at >= gone), name, live.get(name))
    }
  } by {
    alike_back_to(now, before, gone, size, 1, name, live.get(name), live.get(name))
    if gone > 0 {
      alike_back_to(now, before, 0, gone - 1, 0, name, live.get(name), live.get(name))
    }
  }
}

pub proof fn the_rest_are_found(
  now: History,
  before: History,
  gone: Int,
  live: SortedMap<Text, File>,
  snapshot: Str,
) {
  require now.lacks_only(gone, before, live), 0 <= gone < before.snapshots.size
  require before.snapshots[gone].name != snapshot

  claim if now.place_of(snapshot) is some(at) {
    before.place_of(snapshot) == some(at + Int(at >= gone))
  } else {
    before.place_of(snapshot) is none
  }

  if before.place_of(snapshot) is some(was) {
    prove now.snapshots[was - Int(was > gone)].name == snapshot
  }
}

// A snapshot shows the live file, or one of the history's versions.
pub proof fn what_is_shown_is_kept(history: History, from: Int, name: Text, live: File?) {
  spec shown = Version { file: history.shows(from, name, live) }

  decreases history.snapshots.size - from

  claim shown.file == live
    or (shown.has_no_gap()
      and (any at in 0..history.snapshots.size { history.version(at, name) == shown })
      and every stripe: Pointer? { shown.bytes_in(stripe) <= history.bytes_in(stripe) })

  if from < history.snapshots.size { what_is_shown_is_kept(history, from + 1, name, live) }
}

pub proof fn a_kept_stripe_has_bytes(history: History, stripe: Pointer) {
  claim history.points_to(stripe) == (history.bytes_in(stripe) > 0)
}

pub proof fn a_version_is_found(versions: Versions, entry: sorted.Entry<Text, Version>) {
  require versions.by_name.entries().has(entry)

  claim versions.by_name.get(entry.key) == entry.value
}

proof fn a_prefix_picks_its_names(entries: [sorted.Entry<Text, Version>], prefix: Str) {
  claim every name: Text {
    (any entry in sorted.entries_with_prefix(entries, prefix) { entry.key == name })
      == (name.starts_with(prefix) and any entry in entries { entry.key == name })
  }

  if entries.size > 0 { a_prefix_picks_its_names(entries[1..], prefix) }
}
