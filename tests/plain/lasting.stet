// Decides where a lasting file's remainder goes, by looking at every pinned file's blocks.

part of store

// Returns the runs that a file has in broken regions.
fn Contents.small_runs(self) -> List<Run> {
  var all = List<Run>()
  for chunk in @chunks {
    if chunk is :small(runs) { all.extend(runs) }
  }

  all
}

fn Store.lasting_regions(self) -> Set<Int> {
  var regions = Set<Int>()
  for contents in @files.values {
    if not contents.is_lasting { continue }
    for run in contents.small_runs() { regions.add(@space.region_of(run.start)) }
  }

  regions
}

fn Store.stretches(self) -> List<Run> {
  var pinned = Set<Int>(), found = List<Run>()
  for contents in @files.values {
    if contents.pins == 0 { continue }
    for run in contents.small_runs() {
      for block in run.start..run.end() { pinned.add(block) }
    }
  }

  for region in @lasting_regions() {
    bounds = @space.blocks_of(region)
    for block in bounds.start..bounds.end() {
      if pinned.has(block) { continue }
      if block == bounds.start or pinned.has(block - 1) {
        found.push(Run { start: block, size: 0 })
      }

      found[found.size - 1].size += 1
    }
  }

  found
}

fn Store.place_lasting_remainder(edit self, file: File) {
  blocks = @files.at(file).size.ceil_div(@geometry.block_size)
  index = blocks / @space.region_blocks
  size = blocks % @space.region_blocks
  if size == 0 { return }
  runs = copy @files.at(file).runs_of(index)
  if runs is [only] and @lasting_regions().has(@space.region_of(only.start)) { return }

  long_enough = @stretches().filter(stretch => stretch.size >= size)
  if long_enough.min_by(stretch => (stretch.size, stretch.start)) is some(shortest) {
    // No lasting pin gives more pieces than a plain one, so both are tried.
    var plain = copy self
    plain.gather_remainder(file)
    @gather_in_stretch(file, index, Run { start: shortest.start, size })
    if @mapping(file).size > plain.mapping(file).size { self = plain }
  } else if not @space.has_movable_region() {
    @gather_remainder(file)
  } else if not (runs is [only] and @space.starts_cheapest_region(only)) {
    @gather_in_cleared_start(file, index, size)
  }
}

fn Store.gather_in_stretch(edit self, file: File, index: Int, place: Run) {
  saved = @lift_runs(@files.at(file).runs_of(index).take())
  live = @space.take_blocks(place)

  // The file's own blocks leave first, a chunk at a time.
  var moved = Set<Int>()
  for run in @files.at(file).small_runs() {
    if place.start <= run.start < place.end() and not moved.has(run.start) {
      @evict_chunk(place, run.start, edit moved)
    }
  }

  @evict_all(place, live.filter(block => not moved.has(block.start)))
  @put_back(saved, place.start)
  @push_run(file, index, place)
}
