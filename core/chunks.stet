// Gives blocks to a chunk, and takes them away. None of this chooses, frees or copies any.

part of store

// Adds a run to the end of a small chunk, as part of the last one if it carries on from there.
fn Store.push_run(edit self, file: u32, index: Int, run: Run) {
  edit runs = @files.layout(file).runs_of(index)
  var first: u32 = 0
  if edit runs.last() is some(last) {
    if last.end() == run.start and run.start % @space.region_blocks != 0 {
      last.size += u32(run.size)
      return
    }

    first = last.first + last.size
  }

  runs.push(Extent { first, start: u32(run.start), size: u32(run.size) })
  @space.set_owner(run.start, file)
  if index < @files.layout(file).full.size { @missed_chunks[run.start] = u32(index) }
}

// Takes a small chunk's runs, from the one at `at` on.
fn Store.take_runs(edit self, file: u32, index: Int, at: Int) -> List<Extent> {
  @files.layout(file).runs_of(index).split_off(at)
}

// Gives a region to a full chunk that has no blocks.
fn Store.put_region(edit self, file: u32, index: Int, region: Int) {
  @files.layout(file).full[index] = :large(u32(region))
}

// Takes a chunk's region if it has one, and leaves it with no blocks.
fn Store.take_region(edit self, file: u32, index: Int) -> Int? {
  edit full = @files.layout(file).full
  some(:large(region)) = full.get(index) else return none
  full[index] = :small([])
  region
}

// Makes the tail a full chunk, and starts another.
fn Store.close_tail(edit self, file: u32) {
  edit layout = @files.layout(file)
  layout.full.push(:small(layout.tail.take()))
}

// Makes a small chunk the tail. The ones after it have no blocks.
fn Store.reopen_as_tail(edit self, file: u32, index: Int) {
  edit layout = @files.layout(file)
  if index == layout.full.size { return }
  layout.tail = layout.runs_of(index).take()
  layout.full.truncate(index)
}

fn run_of(extent: Extent) -> Run { Run { start: extent.start, size: extent.size } }
