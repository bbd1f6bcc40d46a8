// The rules that the store checks on every change. They repeat what the commands see to, and are
// kept apart from that code so that one slip can't change both.
part of quarry

pub Quarry is saved_state.Stored {
  // This runs after every change, and nothing is saved if a rule is broken.
  fn rules(before: Quarry, after: Quarry, edit tx: saved_state.Tx) {
    tx.guard_rule("no trench crosses a bone", trenches_are_clear(before, after))
    tx.guard_rule("no bone is put back in a trench", unlifts_clear_of_trenches(before, after))
    tx.guard_rule("no jacket is closed above the limit", closes_within_limit(before, after))
    tx.guard_rule("no jacket is closed in another's way", closes_clear_of_others(before, after))
    tx.guard_rule("what's in a closed jacket never changes", keeps_closed_jackets(before, after))
  }
}

fn trenches_are_clear(before: Quarry, after: Quarry) -> Bool {
  changed_pieces_are_clear(before, after) and changed_trenches_are_clear(before, after)
}

fn changed_pieces_are_clear(before: Quarry, after: Quarry) -> Bool {
  after.pieces.all_changes(before.pieces, (_, _, changed) => {
    piece = changed else return true
    not after.jackets.all().any(row => row.value().disturbs_outsider(piece))
  })
}

fn changed_trenches_are_clear(before: Quarry, after: Quarry) -> Bool {
  // Reading the whole ground is slow, so that waits until a jacket turns out to need it.
  var ground: List<Piece>? = none
  after.jackets.all_changes(before.jackets, (_, earlier, later) => {
    jacket = later else return true
    if jacket.plan is none or is_only_reweighed(earlier, jacket) { return true }

    if ground is none { ground = after.pieces_in_ground() }
    ground is some(pieces) and not pieces.any(piece => jacket.disturbs_outsider(piece))
  })
}

// An earlier release may have left a piece in such a jacket's trench. That only stops its CLOSE.
fn is_only_reweighed(earlier: Jacket?, now: Jacket) -> Bool {
  was = earlier else return false
  was.stage is :open
    and now.stage is :open
    and was.plan is some(before)
    and now.plan is some(after)
    and after.has_layout_of(before)
}

// These pieces and the trenches around them haven't changed, so `trenches_are_clear` passes over
// them.
fn unlifts_clear_of_trenches(before: Quarry, after: Quarry) -> Bool {
  after.jackets.all_changes(before.jackets, (name, earlier, later) => {
    jacket = later else return true
    if not is_being_unlifted(earlier, jacket) { return true }

    returned = jacket.members().filter_map(member => after.pieces.get(member.id.key()))
    not after.jackets.all().any(row => {
      row.key() != name and returned.any(piece => row.value().disturbs_outsider(piece))
    })
  })
}

fn closes_within_limit(before: Quarry, after: Quarry) -> Bool {
  after.jackets.all_changes(before.jackets, (_, earlier, later) => {
    jacket = later else return true
    if not is_being_closed(earlier, jacket) { return true }
    jacket.plan is some(plan) and plan.block.kilograms <= after.parameters.limit
  })
}

// An earlier release let jackets clash, so only one that's becoming closed now is checked.
fn closes_clear_of_others(before: Quarry, after: Quarry) -> Bool {
  after.jackets.all_changes(before.jackets, (name, earlier, later) => {
    jacket = later else return true
    if not (is_being_closed(earlier, jacket) or is_being_unlifted(earlier, jacket)) { return true }

    plan = jacket.plan else return true
    not after.jackets.all().any(row => {
      other = row.value()
      row.key() != name
        and other.stage is :closed(_)
        and other.plan is some(theirs)
        and plan.block.clashes_with(theirs.block)
    })
  })
}

fn is_being_closed(earlier: Jacket?, now: Jacket) -> Bool {
  now.stage is not :open and (earlier?.stage else :open) is :open
}

fn is_being_unlifted(earlier: Jacket?, now: Jacket) -> Bool {
  now.stage is :closed(_) and earlier?.stage is some(:lifted(_))
}

fn keeps_closed_jackets(before: Quarry, after: Quarry) -> Bool {
  keeps_plans = after.jackets.all_changes(before.jackets, (_, earlier, later) => {
    was = earlier else return true
    :closed(limit) | :lifted(limit) = was.stage else return true

    now = later else return false
    now.plan == was.plan
      and now.warnings == was.warnings
      and (now.stage == :closed(limit) or now.stage == :lifted(limit))
  })

  keeps_plans and after.pieces.all_old_rows(before.pieces, piece => {
    name = before.holder(piece.id) else return true
    before.jackets.get(name)?.stage is some(:open)
  })
}
