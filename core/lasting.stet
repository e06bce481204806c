// Decides where a lasting file's remainder goes, so that such files keep few regions pinned.

part of store

// Moves a file's tail in among other lasting files, or else to the start of the cheapest region.
fn Store.place_lasting_remainder(edit self, file: u32) {
  proved require @has_sound_parts() and @is_balanced() and @is_ready(file)
  proved require @has_blocks(file, @needed_blocks(file))
  claim @follows(old self) and @is_balanced() and @keeps_chunks(old self)
  claim @space.keeps_whole_regions(old @space)
  claim @is_gathered(file)
    or ((old @space).has_pins() and every region: Int { not (old @space).is_movable(region) })

  proof looks_at_chunk(self, file, @full_chunks(file))
  index = @files.layout(file).full.size
  tail = @files.layout(file).tail
  if tail.is_empty() { return }
  if tail is [only] and @pins.is_lasting(@space.region_of(only.start)) { return }

  size = @tail_blocks(file)
  if @pins.shortest_stretch(size) is some(stretch) {
    @gather_in_stretch(file, index, Run { start: stretch.start, size })
  } else if not @space.has_movable_region() {
    @gather_remainder(file)
  } else if not (tail is [only] and @space.starts_cheapest_region(run_of(only))) {
    @gather_in_cleared_start(file, index, size)
  }
}

// Puts a small chunk at `place`, which starts a stretch. If the chunk had a region to itself, the
// blocks that it pushes out may need that one again, but they never need one that was whole.
fn Store.gather_in_stretch(edit self, file: u32, index: Int, place: Run) {
  proved require @has_sound_parts() and @is_balanced() and @is_ready(file)
  proved require place.size == @ledger.count(file, index) and 0 < place.size < @space.region_blocks
  claim @extends(old self, file, index, 0) and @space.keeps_whole_regions(old @space)
  claim @runs_in(file, index).size == 1

  saved = @lift_chunk(file, index)
  is_live = @space.take_blocks(place.start, place.size)
  @evict_all(place.start, is_live)
  @put_back(saved, place.start)
  @push_run(file, index, place)
  prove every i in 0..place.size { @ledger.block(file, index, i) == place.start + i }
  prove @keeps_data(old self, file, index, place.size)
}
