// Decides where a lasting file's remainder goes, so that such files keep few regions pinned.

part of store

// Moves a file's tail in among other lasting files, or else to the start of the cheapest region.
fn Store.place_lasting_remainder(edit self, file: u32) {
  proved require @has_sound_parts() and @is_balanced() and @is_ready(file)
  proved require @has_blocks(file, @blocks_after_head(file))
  claim @follows(old self) and @is_balanced() and @keeps_chunks(old self)
  claim @space.keeps_whole_regions(old @space)
  claim @is_gathered(file)
    or ((old @space).has_pins() and every region: Int { not (old @space).is_movable(region) })

  proof looks_at_chunk(self, file, @full_chunks(file))
  index = @files.layout(file).full.size
  tail = @files.layout(file).tail
  if tail.count() == 0 { return }
  if tail.only() is some(only) and @stretches.is_lasting(@space.region_of(only.start)) { return }

  size = tail.blocks()
  if @place_in_stretch(file, size) is some(place) and not @would_add_pieces(file, place) {
    @gather_in_stretch(file, index, place)
  } else if not @space.has_movable_region() {
    @gather_remainder(file)
  } else if not (tail.only() is some(only) and @space.starts_cheapest_region(run_of(only))) {
    @lift_and_gather_in_cleared_start(file, index, size)
  }
}

// Returns the first `size` blocks of the shortest stretch that has that many.
fn Store.place_in_stretch(self, file: u32, size: Size) -> Run? {
  proved require @has_sound_parts()
  claim if result is some(place) {
    place.size == size and @follows_another_file(place.start, file)
  }

  start = (try @stretches.shortest(size)).start

  // The proofs don't follow pins, so this checks that the run before the stretch is really there.
  if start % @space.region_blocks != 0 {
    pinned = @stretches.last_pinned_before(start)
    owner = @space.owner_of(pinned)
    index = @chunk_with_run(owner, pinned)
    runs = @files.layout(owner).runs_of(index)
    found = runs.find_overlap(start - 1, start)
    if owner == file or found.map(at => runs.run(at).end()) != start {
      panic("a stretch starts where a pinned run ends")
    }

    proof looks_at_chunk(self, owner, index)
    proof looks_at_run(self, owner, index, found else 0)
  }

  Run { start, size }
}

// Would putting its tail at `place` leave the file with more pieces than a plain pin gives it? That
// can happen if a chunk that missed its promotion is in the way. How that chunk splits depends on
// the holes, so this tries the steps of `gather_in_stretch` on a copy of the allocator.
fn Store.would_add_pieces(self, file: u32, place: Run) -> Bool {
  proved require @has_sound_parts() and @is_balanced() and @is_ready(file)
  proved require @follows_another_file(place.start, file)

  layout = @files.layout(file)
  in_the_way = @chunks_in_the_way(file, place)
  if in_the_way.is_empty() { return false }

  var trial = copy @space, added = 0
  spec tail = @full_chunks(file)
  proof looks_at_chunk(self, file, tail)
  remainder = layout.tail.runs_from(0)
  for at, run in remainder {
    spec done = blocks_before(remainder, at)

    invariant trial.is_valid() and every block: Int {
      (@ledger.is_in(block, file, tail, 0) and not @ledger.is_in(block, file, tail, done))
        or trial.use_of(block) == @space.use_of(block)
    }

    proof looks_at_run(self, file, tail, at)
    trial.release_small(run_of(run))
  }

  _ = trial.take_blocks(place.start, place.size)
  for index in in_the_way {
    runs = layout.runs_of(index).runs_from(0)
    added += count_runs_once_moved(edit trial, runs, place) - runs.size
  }

  // After a missed promotion no region is movable, so a plain pin could only use a hole.
  plain_pieces = if place.size <= @space.largest_hole() { 1 } else { remainder.size }
  1 + added > plain_pieces
}

// Returns the index of each of the file's full chunks that has blocks at `place`.
fn Store.chunks_in_the_way(self, file: u32, place: Run) -> List<Int> {
  var found = List<Int>()
  for index, chunk in @files.layout(file).full {
    if chunk is :small(runs) and runs.has_start_in(place.start, place.end()) { found.push(index) }
  }

  found
}

// Takes the holes that `replace_runs` and `push_copy` would, and returns how many runs the chunk
// would then have.
fn count_runs_once_moved(edit trial: Space, runs: [Extent], place: Run) -> Int {
  proved require trial.is_valid()
  claim trial.is_valid()

  var moved = RunList.new()
  for run in runs {
    kept_from = run.start + blocks_in_the_way(run, place.start, place.end())
    var next = Int(run.start)
    while next < kept_from {
      part = trial.take_small(kept_from - next)
      _ = moved.add(u32(part.start), u32(part.size), trial.region_blocks)
      next += part.size
    }

    rest = Run { start: next, size: run.end() - next }
    if rest.size > 0 {
      _ = moved.add(u32(rest.start), u32(rest.size), trial.region_blocks)
    }
  }

  moved.count()
}

// Puts a small chunk at `place`, which starts a stretch. If the chunk had a region to itself, the
// blocks that it pushes out may need that one again, but they never need one that was whole.
fn Store.gather_in_stretch(edit self, file: u32, index: Int, place: Run) {
  proved require @has_sound_parts() and @is_balanced() and @is_ready(file)
  proved require place.size == @ledger.count(file, index) and 0 < place.size < @space.region_blocks
  proved require @follows_another_file(place.start, file)
  claim @extends(old self, file, index, 0) and @space.keeps_whole_regions(old @space)
  claim @runs_in(file, index).size == 1

  lifted = @lift_chunk(file, index)
  if @space.hole_blocks < place.size and not lifted.has_emptied_region {
    panic("a chunk leaves as many free blocks as it had")
  }

  var is_live = @space.take_blocks(place.start, place.size)

  // The file's own blocks have the first choice of holes, as `would_add_pieces` expects.
  spec taken = self
  spec was_live = is_live
  for own in @chunks_in_the_way(file, place) {
    invariant @follows(taken) and @keeps_chunks(taken) and @has_left(place.start, is_live)

    // Each block that has left has used up a free one.
    invariant @has_pushed_out(taken, was_live, is_live)

    @replace_runs(file, own, place.start, edit is_live)
  }

  @evict_all(place.start, is_live)

  // If the holes ran out, the rest went to the top whole region, which is one that the chunk left.
  prove @space.uses_holes(taken.space, count_of(was_live))
  proof space.keeps_stacked_regions(@space, old @space)
  @put_back(lifted.bytes, place.start)
  @push_run(file, index, place)
  prove @keeps_data(old self, file, index, place.size)
}
