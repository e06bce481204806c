// Keeps a file's bytes where they are while they're in use.
//
// Three records follow the pins, and only this file changes them:
// - A layout's `pin_count` counts the pins of its file.
// - A region's `pinned_runs`, in the allocator, counts the small runs there whose files have pins.
//   Each counts once, however many pins its file has.
// - `stretches` knows where those same runs are, and which are lasting.
//
// So a file's runs join the last two at its first pin, and leave them at its last unpin. They can't
// change in between, since a pinned file doesn't move or change size. That the three agree is only
// tested.

part of store

// Returns the file's mapping, which stays true until each pin has been undone.
pub fn Store.pin(edit self, file: File, is_lasting: Bool = false) -> List<Piece> {
  proved require @is_valid()
  claim @is_valid() and @keeps_contents(old self)
  claim succeeds == (old self).has(file)
  claim if fails { identical(self, old self) }
  claim if (old self).needs_no_region(file.number) { @keeps_whole_regions(old self) }
  claim if succeeds {
    large_pieces_are_aligned(result, @region_size()) and @is_mapping_of(file.number, result)
  }

  claim if succeeds and (old self).would_promote(file.number) { @is_promoted(file.number) }
  claim if succeeds and (old self).would_gather(file.number) {
    result.size == @fewest_pieces(file.number)
  }

  proof looks_at_chunk(self, file.number, 0)
  if not @is_pinned(file) {
    @settle(file.number, is_lasting)
    @record_pinned_runs(file.number, 1, is_lasting)
  }

  @change_pin_count(file.number, 1)
  @mapping(file)
}

// Moves a file into large pieces and one remainder, as far as there are regions for them.
fn Store.settle(edit self, file: u32, is_lasting: Bool) {
  proved require @is_valid()
  claim @is_valid() and @keeps_contents(old self)
  claim if (old self).needs_no_region(file) { @keeps_whole_regions(old self) }
  claim if (old self).needs_no_region(file) or not (old @space).has_pins() { @is_promoted(file) }
  claim if (old self).would_gather(file) { @is_gathered(file) }

  @lengthen(file)
  proof keeps_other_contents(old self, self, -1)
  @cut_head_into_chunks(file)
  spec cut = self
  prove @keeps_contents(old self) and @has_blocks(file, @blocks_after_head(file))
  prove if (old self).needs_no_region(file) { @is_promoted(file) }
  @promote_full_chunks(file)
  if is_lasting { @place_lasting_remainder(file) } else { @gather_remainder(file) }
  proof keeps_other_contents(cut, self, -1)
}

pub fn Store.unpin(edit self, file: File) {
  proved require @is_valid()
  claim @is_valid() and @keeps_contents(old self)
  claim if not (old self).has(file) { fails and identical(self, old self) }

  if not @is_pinned(file) { fail Error.not_pinned }
  @change_pin_count(file.number, -1)
  if not @is_pinned(file) {
    @record_pinned_runs(file.number, -1)
    @shorten(file.number)
  }
}

pub inline fn Store.is_pinned(self, file: File) -> Bool {
  match @files.find(file) {
    :vacant => fail Error.missing
    :short(_) => false
    :long(at) => @files.layouts[at].pin_count > 0
  }
}

fn Store.change_pin_count(edit self, file: u32, change: Int) {
  proved require @is_valid()
  claim @is_valid() and @follows(old self) and @keeps_contents(old self)
  claim @is_gathered(file) == (old self).is_gathered(file)

  proof looks_at_chunk(self, file, 0)
  @files.layout(file).pin_count += change
}

// Tells the allocator and `stretches` that the file's runs are now pinned, if `change` is 1, or are
// no longer, if it's -1. Large chunks never move, so they're left out, and a pinned file has no
// head.
fn Store.record_pinned_runs(edit self, file: u32, change: Int, is_lasting: Bool = false) {
  proved require @space.is_valid()
  claim @space.is_valid()
    and @space.is_like(old @space)
    and @space.region_count() == (old @space).region_count()

  layout = @files.layout(file)
  for index in 0..layout.full.size + 1 {
    if layout.full.get(index) is some(:large(_)) { continue }
    runs = layout.runs_of(index)
    for at in 0..runs.count() {
      run = run_of(runs.run(at))
      @space.change_pinned_runs(@space.region_of(run.start), change)
      if change > 0 {
        @stretches.add_pinned(run, is_lasting)
      } else {
        @stretches.remove_pinned(run)
      }
    }
  }
}
