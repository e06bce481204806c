// Checks the rules in NOTES.md, in their order. `earlier` is the trial as it was before the step.
//
// The others are elsewhere. replays.tests has rules 10 and 11, and what rules 3 and 8 say of the
// steps inside a call. Rule 9 is in tests/two_volumes.tests, and rule 13 is in tests/logs.tests.

import ./model { Model, Seen, Trial, file_count, name_choices, names_in }

// Rule 1.
pub fn check_contents(trial: Trial) {
  for pick, model in trial.models {
    expect trial.store.size(model.file) == model.bytes.size
    trial.read(pick, 0, model.bytes.size)
  }
}

// Rule 1, for a folder's names.
pub fn check_folders(trial: Trial) {
  for which, folder in trial.folders {
    listed = names_in(trial.models[file_count + which].bytes)
    expect folder.names(trial.store) == listed
    for choice, name in name_choices {
      found = folder.find(trial.store, name).map(entry => Int(entry.target.number))
      expect found == if listed.has(name) { some(choice) } else { none }
    }
  }
}

// Rule 2. If the step broke a region, then it had filled all of the others.
pub fn check_crowding(before: [Seen], after: [Seen]) {
  for region, seen in after {
    if before[region].live == 0 and seen.has_room() {
      expect after.count(other => other.has_room()) == 1
    }
  }
}

// Rule 3, for a call of `clear_region`.
pub fn check_clearing(trial: Trial, earlier: Trial) {
  expect (trial.cleared is not none) == earlier.can_clear()
  region = (trial.cleared else return) / trial.shape.region_size()
  before = earlier.survey()
  expect before[region].is_cheapest_of(before)
  expect trial.survey()[region].live == 0
}

// Rule 4. The pieces hold each file's bytes in order, and share no block.
pub fn check_mappings(trial: Trial) {
  shape = trial.shape
  var is_live = List.filled(shape.regions * shape.region_blocks, false)
  for model in trial.models {
    var mapped = List<u8>()
    for piece in trial.store.mapping(model.file) {
      expect piece.offset == mapped.size
        and piece.size > 0
        and piece.address % shape.block_size == 0
      expect piece.is_large
        == (trial.has_own_region(model, piece) and piece.size == shape.region_size())
      if piece.is_large { expect piece.address % shape.region_size() == 0 }

      mapped.extend(trial.store.image[piece.address..][..piece.size])
      edit flags = is_live[piece.address / shape.block_size..][..shape.blocks_for(piece.size)]
      expect not flags.has(true)
      flags.fill(true)
    }

    expect mapped == model.bytes
  }
}

// Rule 4, for offsets. Unlike the rest of it, this needn't hold partway through a call.
pub fn check_large_offsets(trial: Trial) {
  for piece in trial.mappings().join([]) {
    if piece.is_large { expect piece.offset % trial.shape.region_size() == 0 }
  }
}

// Rule 5.
pub fn check_pinned_files(trial: Trial) {
  for model in trial.models {
    if model.pins > 0 { expect trial.store.mapping(model.file) == model.pinned_at }
  }
}

// Rule 6, and the counts of regions in `usage`. The model checks each refusal as it makes the call.
pub fn check_usage(trial: Trial, regions: [Seen]) {
  usage = trial.store.usage()
  expect usage.free_bytes == trial.free_blocks() * trial.shape.block_size
  expect usage.whole_regions == regions.count(seen => seen.live == 0)
  expect usage.pinned_regions == regions.count(seen => seen.is_pinned and not seen.is_one_piece)
}

// Rule 7, which waits only while a file is shifted.
pub fn check_full_parts(trial: Trial, earlier: Trial, regions: [Seen]) {
  for pick, model in trial.models {
    missed = if earlier.models[pick].is_shifted { 0 } else { earlier.scattered_chunks(pick) }
    if trial.scattered_chunks(pick) > missed and not model.is_shifted {
      expect regions.all(seen => seen.live > 0 and not seen.is_movable())
    }
  }
}

// Rule 8, for a file that has just been pinned. A first pin's extra piece is excused only if other
// files have pinned every broken region.
pub fn check_fewest_pieces(trial: Trial, pick: Int) {
  Model { bytes, pins, pinned_at, .. } = trial.models[pick]
  if pins > 1 or pinned_at.size == bytes.size.ceil_div(trial.shape.region_size()) { return }

  var unpinned = copy trial
  unpinned.models[pick].pins = 0
  check_mappings(unpinned)
  expect not unpinned.survey().any(seen => seen.is_movable())
}

// Rule 12.
pub fn check_dropping(trial: Trial, earlier: Trial, pick: Int) {
  dropped = earlier.models[pick].bytes.size - trial.models[pick].bytes.size
  first = trial.models[..pick].sum(model => trial.shape.blocks_for(model.bytes.size))
  var kept = earlier.addresses()
  kept.remove_range(first, first + trial.shape.blocks_for(dropped))
  expect trial.addresses() == kept

  (before, after) = (earlier.store.usage(), trial.store.usage())
  expect after.moved_bytes == before.moved_bytes and after.cleared_regions == before.cleared_regions
  expect after.whole_regions >= before.whole_regions
}
