// The steps of `Pool.erase`.
part of stripefs

// Whether one of a live file's stripes would still be in use without that file. The ledger doesn't
// count a snapshot's use of a file until the file changes.
fn Pool.is_shared(self, name: Str, stripe: UsedStripe) -> Bool {
  @catalog.history.shows_live(name) or @ledger.has_other_users(stripe)
}

// The files that use any of a live file's stripes, apart from that one.
fn Pool.sharers(self, name: Str, stripes: [UsedStripe]) -> Losses {
  var users = @users_of(:all_stripes, Set.of(stripes.map(stripe => stripe.pointer)))
  users.files.retain(other => other != name)
  users
}

// Removes a file that has these stripes to itself, and returns their pointers.
fn Pool.remove_unshared(edit self, name: Str, stripes: [UsedStripe]) -> List<Pointer> fails Error {
  proved require @catalog.files.get(name) is some(found) and every which: Pointer? {
    file.used_in(stripes, which) == bytes_in(found.pieces, which)
  }

  proved require every stripe in stripes { not @is_shared(name, stripe) }

  claim not (fails :full or fails :not_wiped(_) or fails :shared_with(_))
  claim if (old self).is_plain() { @overlaps.is_idle() }
  claim @catalog.files.has(name) == fails
  claim @keeps_files(old self, if succeeds { [name] } else { [] })
  claim if succeeds {
    (every stripe in stripes { result.has(stripe.pointer) })
      and every pointer in result { @ledger.is_clear(pointer.start, pointer.size) }
  }

  @change_catalog(:remove(name))
  prove every stripe in stripes { @ledger.is_clear(stripe.pointer.start, stripe.pointer.size) } by {
    an_unshared_stripe_is_freed(self, old self, name, stripes, stripe)
  }

  stripes.map(stripe => stripe.pointer)
}

// Writes zeros over stripes that have been freed.
fn Pool.wipe(edit self, pointers: [Pointer]) fails Error {
  proved require every pointer in pointers { @ledger.is_clear(pointer.start, pointer.size) }

  claim before Array.wipe(_, wiped) {
    every pointer in wiped { (old self).is_clear(pointer.start, pointer.size) }
  }

  claim identical(@catalog, old @catalog) and @spares(old self)
  claim @keeps_files(old self, []) by {
    contents.files_stay(@array, old @array, old @ledger, @catalog)
  }

  claim if succeeds { @lacks_one_disk_at_most() } else { fails :not_wiped(_) or fails :interrupted }
  claim every at, member in @array.members {
    if succeeds or (fails :not_wiped(missed) and at != missed) {
      every pointer in pointers {
        array.is_wiped(@label.geometry, at, member.disk.state(), pointer)
      }
    }
  }

  proof free_space_is_clear(self)
  prove every held: Pointer {
    every pointer in pointers {
      if @ledger.holds(held) {
        @label.geometry.are_apart(pointer.start, pointer.size, held.start, held.size)
      }
    }
  } by {
    ledger.free_space_is_apart(@ledger, pointer, held)
  }

  missed = @array.wipe(pointers)
  require_redundancy(@array.members) catch e { fail @give_up(e) }
  if missed is some(at) { fail :not_wiped(at) }
}
