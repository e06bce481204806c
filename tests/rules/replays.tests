// Checks where a call has put things. One call may clear several regions, and each choice depends
// on the last. So these do the call's work again on a copy, a region at a time, check each choice,
// and expect every file to end up where it did. `earlier` is the trial as it was before the step.

import /core/space { Run }
import /core/store {
  Usage, add_full_chunks_to_head, cut_head_into_chunks, gather_in_stretch, gather_remainder,
  grow_after_head, has_large_chunk_at, head_awaits_promotion, head_size, largest_hole, promote,
}
import ./checks { check_fewest_pieces, check_mappings }
import ./model { Model, Trial }

// Does nothing unless the step made the file longer.
pub fn replay_growth(trial: Trial, earlier: Trial, pick: Int) {
  shape = trial.shape
  Model { file, bytes, .. } = earlier.models[pick]
  size = trial.models[pick].bytes.size
  if trial.models[pick].file != file or size <= bytes.size { return }

  var replay = copy earlier
  if head_awaits_promotion(replay.store, file) and shape.blocks_for(size) >= shape.region_blocks {
    cut_head_into_chunks(edit replay.store, file)
  }

  head = head_size(replay.store, file)
  first = head + shape.blocks_for(bytes.size - head) / shape.region_blocks * shape.region_size()
  for offset in first..size by shape.region_size() {
    before = copy replay
    replay.grow_chunks(pick, min(offset + shape.region_size(), size))
    replay.check_promotion(before, pick, offset)
  }

  if first >= size { replay.grow_chunks(pick, size) }
  if head > 0 { add_full_chunks_to_head(edit replay.store, file) }
  expect replay.mappings() == trial.mappings()
}

fn Trial.grow_chunks(edit self, pick: Int, size: Size) {
  file = @models[pick].file
  if head_size(@store, file) == 0 { return @resize(pick, size) }
  grow_after_head(edit @store, file, size)
  @models[pick].bytes.grow_to(size, 0)
}

// Does nothing unless the step was the file's first pin.
pub fn replay_pin(trial: Trial, earlier: Trial, pick: Int) {
  shape = trial.shape
  Model { file, bytes, pins, is_lasting, .. } = trial.models[pick]
  if pins == 0 or earlier.models[pick].pins > 0 { return }

  var promoted = copy earlier
  cut_head_into_chunks(edit promoted.store, file)
  for index in 0..shape.blocks_for(bytes.size) / shape.region_blocks {
    offset = index * shape.region_size()
    if has_large_chunk_at(promoted.store, file, offset) { continue }
    before = copy promoted
    if not promote(edit promoted.store, file, index) { break }
    promoted.check_promotion(before, pick, offset)
  }

  var plain = copy promoted
  if is_lasting {
    plain.pin(pick)
    check_fewest_pieces(plain, pick)
    check_mappings(promoted)
    trial.check_no_more_regions(promoted, pick)
    trial.check_no_more_pieces(plain, pick)
    trial.check_lasting_place(promoted, plain, pick)
  } else {
    gather_remainder(edit plain.store, file)
    expect plain.mappings() == trial.mappings()
    plain.check_gathering(promoted, pick)
  }
}

// Rule 3. If the chunk at `offset` has been promoted, then nothing was cheaper to empty than the
// region that it got. The chunk's own blocks had to move anyway, so they don't count.
fn Trial.check_promotion(self, earlier: Trial, pick: Int, offset: Int) {
  file = @models[pick].file
  promoted = @store.mapping(file).first_where(piece => piece.offset == offset) else return
  if @shape.blocks_for(promoted.size) < @shape.region_blocks { return }

  check_mappings(earlier)
  var regions = earlier.survey()
  for piece in earlier.store.mapping(file) {
    if offset <= piece.offset < offset + @shape.region_size() {
      regions[piece.address / @shape.region_size()].live -= @shape.blocks_for(piece.size)
    }
  }

  cost = regions[promoted.address / @shape.region_size()].live
  expect regions.all(seen => cost <= seen.live or (seen.live > 0 and not seen.is_movable()))
}

// Rules 3 and 8, and the four ways of a plain pin. `earlier` has promoted the file's full chunks.
fn Trial.check_gathering(self, earlier: Trial, pick: Int) {
  check_mappings(earlier)
  var regions = earlier.survey()
  scattered = earlier.remainder(pick)
  size = scattered.sum(piece => @shape.blocks_for(piece.size))
  has_hole = size <= largest_hole(earlier.store)
  if scattered.size <= 1 or not (has_hole or regions.any(seen => seen.is_movable())) {
    expect @mappings() == earlier.mappings() and @store.usage() == earlier.store.usage()
    return
  }

  // A remainder is small, so it's never given a whole region.
  [gathered] = @remainder(pick) else panic("the remainder is still scattered")
  chosen = gathered.address / @shape.region_size()
  expect regions[chosen].live > 0
  if has_hole { return }

  // If the remainder had to leave first to make room, its own blocks don't count.
  if not earlier.can_clear() {
    for piece in scattered {
      regions[piece.address / @shape.region_size()].live -= @shape.blocks_for(piece.size)
    }
  }

  expect regions[chosen].live == 0 or regions[chosen].is_cheapest_of(regions)
  if not earlier.can_clear(leaving: size) { @check_partial_clearing(earlier, pick, size) }
}

// Making room for the remainder's `size` blocks empties no region.
fn Trial.check_partial_clearing(self, earlier: Trial, pick: Int, size: Int) {
  @check_pushing_out(earlier, pick, size)
  expect @store.usage()
    == Usage { ..earlier.store.usage(), moved_bytes: @store.usage().moved_bytes }
}

// The remainder's `size` blocks push out no more than that many others, and all count as moved.
fn Trial.check_pushing_out(self, earlier: Trial, pick: Int, size: Int) {
  end = @models[..pick + 1].sum(model => @shape.blocks_for(model.bytes.size))
  was = earlier.addresses()
  var pushed_out = 0
  for at, address in @addresses() {
    if address != was[at] and not end - size <= at < end { pushed_out += 1 }
  }

  expect pushed_out <= size
  expect @store.usage().moved_bytes
    == earlier.store.usage().moved_bytes + (pushed_out + size) * @shape.block_size
}

// Rule 10.
fn Trial.check_no_more_regions(self, earlier: Trial, pick: Int) {
  size = earlier.remainder(pick).sum(piece => @shape.blocks_for(piece.size))
  if earlier.stretches().any(stretch => stretch.size >= size) {
    expect @store.usage().pinned_regions == earlier.store.usage().pinned_regions
  }
}

// Rule 11.
fn Trial.check_no_more_pieces(self, plain: Trial, pick: Int) {
  expect @models[pick].pinned_at.size <= plain.models[pick].pinned_at.size
}

// The four ways of a lasting pin. `earlier` has promoted the file's full chunks, and `plain` has
// gone on from there with a plain pin.
fn Trial.check_lasting_place(self, earlier: Trial, plain: Trial, pick: Int) {
  var regions = earlier.survey()
  expect @store.usage().whole_regions >= earlier.store.usage().whole_regions
  expect @store.usage().cleared_regions == earlier.store.usage().cleared_regions

  was = earlier.remainder(pick)
  size = was.sum(piece => @shape.blocks_for(piece.size))
  is_unmoved = @mappings() == earlier.mappings()
    and @store.usage().moved_bytes == earlier.store.usage().moved_bytes
  if was.all(piece => was.size == 1 and regions[piece.address / @shape.region_size()].is_lasting) {
    expect is_unmoved
    return
  }

  long_enough = earlier.stretches().filter(stretch => stretch.size >= size)
  if long_enough.min_by(stretch => (stretch.size, stretch.start)) is some(shortest) {
    if @remainder(pick) is [only] and only.address == shortest.start * @shape.block_size {
      @check_pushing_out(earlier, pick, size)
    } else {
      expect earlier.pieces_with_remainder_at(pick, Run { start: shortest.start, size })
        > plain.models[pick].pinned_at.size
      expect @mappings() == plain.mappings() and @store.usage() == plain.store.usage()
    }
  } else if regions.any(seen => seen.is_movable()) {
    [only] = @remainder(pick) else panic("the remainder is still scattered")
    movable = List.filled_by(regions.size, region => region).filter(at => regions[at].is_movable())
    for piece in was {
      regions[piece.address / @shape.region_size()].live -= @shape.blocks_for(piece.size)
    }

    least = movable.map(at => regions[at].live).min()
    starts = movable.filter(at => regions[at].live == least).map(at => at * @shape.region_size())
    expect starts.has(only.address)
    if was is [one] and starts.has(one.address) {
      expect is_unmoved
    } else {
      @check_pushing_out(earlier, pick, size)
    }
  } else {
    expect @mappings() == plain.mappings() and @store.usage() == plain.store.usage()
  }
}

fn Trial.pieces_with_remainder_at(self, pick: Int, place: Run) -> Int {
  var moved = copy @store
  gather_in_stretch(edit moved, @models[pick].file, place)
  moved.mapping(@models[pick].file).size
}
