// Takes generated steps on small volumes, and checks the rules after each.

import sim
import wholefs { Piece }
import ../shape { Shape }
import ./checks
import ./model { Model, Trial, file_count, folder_count, name_choices }
import ./replays

const shapes = [
  Shape { block_size: 3, region_blocks: 4, regions: 8 },
  Shape { block_size: 1, region_blocks: 70, regions: 4 },
  Shape { block_size: 5, region_blocks: 1, regions: 24 },
  Shape { block_size: 16, region_blocks: 3, regions: 7 },
  Shape { block_size: 2, region_blocks: 8, regions: 6 },
]

type Pick = Int where 0 <= it < file_count
type FolderPick = Int where 0 <= it < folder_count
type NamePick = Int where 0 <= it < 6

// This stands for a size of up to three regions, whatever their shape.
type Length = u8

fn Shape.size_of(self, length: Length) -> Size { Int(length) % (3 * @region_size() + 1) }

type Step =
  | write(Pick, Length, Length)
  | append(Pick, Length)
  | resize(Pick, Length)
  | drop_start(Pick, Length)
  | read(Pick, Length, Length)
  | replace(Pick)
  | clear
  | pin(Pick)
  | lasting_pin(Pick)
  | unpin(Pick)
  | add_or_remove_name(FolderPick, NamePick)

fn Trial.apply(edit self, step: Step) {
  match step {
    :write(pick, offset, length) => @write(pick, @shape.size_of(offset), @shape.size_of(length))
    :append(pick, length) => @append(pick, @shape.size_of(length))
    :resize(pick, length) => @resize(pick, @shape.size_of(length))
    :drop_start(pick, length) => @drop_start(pick, @shape.size_of(length))
    :read(pick, offset, length) => @read(pick, @shape.size_of(offset), @shape.size_of(length))
    :replace(pick) => @replace(pick)
    :clear => @clear()
    :pin(pick) => @checked_pin(pick)
    :lasting_pin(pick) => @checked_pin(pick, is_lasting: true)
    :unpin(pick) => @unpin(pick)
    :add_or_remove_name(which, choice) => @add_or_remove_name(which, choice)
  }
}

// Tests also use this to set a volume up, where `run` would be too slow.
fn Trial.checked_pin(edit self, pick: Int, is_lasting: Bool = false) {
  @pin(pick, is_lasting)
  checks.check_fewest_pieces(self, pick)
}

fn Trial.run(edit self, step: Step) {
  earlier = copy self
  checks.check_mappings(earlier)
  @apply(step)
  checks.check_mappings(self)
  checks.check_large_offsets(self)
  checks.check_contents(self)
  checks.check_folders(self)
  checks.check_pinned_files(self)

  regions = @survey()
  checks.check_crowding(earlier.survey(), regions)
  checks.check_usage(self, regions)
  checks.check_full_parts(self, earlier, regions)
  if step is :clear { checks.check_clearing(self, earlier) }
  if step is :drop_start(pick, _) { checks.check_dropping(self, earlier, pick) }
  for pick in 0..@models.size {
    replays.replay_growth(self, earlier, pick)
    replays.replay_pin(self, earlier, pick)
  }
}

// Generated lists of steps are short, so these wear the volume as well. Most files stay small.
fn Trial.random_step(edit self) -> Step {
  pick = @rng.below(file_count)
  small = max(2 * @shape.block_size, @shape.region_size() / 2)
  length = u8(@rng.below(if pick < 2 { 3 * @shape.region_size() } else { small }))
  offset = u8(@rng.below(@shape.region_size()))
  match @rng.below(22) {
    0 => :write(pick, offset, length)
    1..=4 => :append(pick, length)
    5 | 6 => :resize(pick, length)
    7 => :read(pick, offset, length)
    8 => :clear
    9 | 10 => if @rng.below(2) == 0 { :pin(pick) } else { :lasting_pin(pick) }
    11..=14 => :unpin(pick)
    15..=17 => :add_or_remove_name(@rng.below(folder_count), @rng.below(name_choices.size))
    18 | 19 => :drop_start(pick, offset)
    else => :replace(pick)
  }
}

test "the rules hold when any step comes between appends that fit in a block" (step: Step) {
  var trial = Trial.new(shapes[3], 0)
  for pick in 0..file_count { trial.run(:append(pick, 1)) }

  // This leaves the first file with a layout, and so with a short path.
  for length in [u8(32), 32, 1] { trial.run(:append(0, length)) }
  expect trial.store.append_in_room(trial.models[0].file, [])
  for next in [step, :append(0, 1), :clear, :append(0, 1)] { trial.run(next) }
}

const first_clutter = file_count + folder_count

// Fills the volume with clutter that isn't pinned, and removes some from each region.
fn Trial.cluttered(shape: Shape, seed: u32) -> Trial {
  var trial = Trial.new(shape, seed)
  while trial.free_blocks() > 0 {
    trial.models.push(Model { file: trial.store.create() })
    blocks = 1 + trial.rng.below(min(trial.free_blocks(), shape.region_blocks.ceil_div(4)))
    trial.append(trial.models.size - 1, blocks * shape.block_size)
  }

  for pick in first_clutter..trial.models.size {
    if trial.rng.below(5) < 3 { trial.resize(pick, 0) }
  }

  trial
}

test "each region that a long write or a pin clears is the cheapest" (seed: u32) {
  set_time_limit(120s)
  for shape in shapes {
    var trial = Trial.cluttered(shape, seed)
    trial.run(:append(0, u8(trial.rng.below(3 * shape.region_size()))))
    trial.run(:pin(0))

    // While the clutter is pinned, a file misses its promotions, and leaves them to its own pin.
    trial = Trial.cluttered(shape, seed)
    for pick in first_clutter..trial.models.size { trial.checked_pin(pick) }
    trial.run(:append(0, u8(trial.rng.below(3 * shape.region_size()))))
    for pick in first_clutter..trial.models.size { trial.unpin(pick) }
    trial.run(:pin(0))
  }
}

test "a pin gives the fewest pieces, however few holes the file has left" (seed: u32) {
  set_time_limit(120s)
  for shape in shapes {
    // Another file takes most of the room, and the clutter may pin some of what's left.
    var trial = Trial.cluttered(shape, seed)
    left = min(trial.free_blocks(), trial.rng.below(3 * shape.region_blocks))
    trial.resize(1, (trial.free_blocks() - left) * shape.block_size)
    for _ in 0..trial.rng.below(3) { trial.checked_pin(trial.rng.below(trial.models.size)) }
    trial.run(:append(0, u8(trial.rng.below(left * shape.block_size + 1))))

    // This leaves whole regions, which the remainder mustn't be given.
    if trial.rng.below(2) == 0 { trial.resize(1, 0) }
    trial.run(:pin(0))
  }
}

test "the rules hold as pins of both kinds come and go on a volume that's nearly full" (seed: u32) {
  set_time_limit(120s)
  for shape in shapes {
    var trial = Trial.cluttered(shape, seed)
    for pick in 0..file_count {
      trial.append(pick, trial.rng.below(shape.region_size() + shape.block_size))
    }

    for _ in 0..40 {
      pick = trial.rng.below(file_count)
      trial.run(match trial.rng.below(8) {
        0 => :pin(pick)
        1..=3 => :lasting_pin(pick)
        4 => :resize(pick, u8(trial.rng.below(shape.region_size())))
        else => :unpin(pick)
      })
    }
  }
}

test "a lasting pin gives no more pieces than a plain one after a missed promotion" (seed: u32) {
  set_time_limit(120s)
  for shape in shapes {
    // The clutter pins every region, and only some of it is lasting.
    var trial = Trial.cluttered(shape, seed)
    for pick in first_clutter..trial.models.size {
      trial.checked_pin(pick, trial.rng.below(6) == 0)
    }

    for pick in first_clutter..trial.models.size {
      if trial.rng.below(4) == 0 { trial.unpin(pick) }
    }

    trial.append(0, shape.region_size() + trial.rng.below(shape.region_size() + 1))
    trial.run(:lasting_pin(0))
  }
}

test "a file that's pinned while it's scattered stays where it is" (seed: u32) {
  set_time_limit(120s)
  for shape in shapes {
    // While the clutter is pinned, the file misses its promotions.
    var trial = Trial.cluttered(shape, seed)
    for pick in first_clutter..trial.models.size { trial.checked_pin(pick) }
    trial.run(:append(0, u8(trial.rng.below(3 * shape.region_size()))))
    trial.run(:pin(0))

    for pick in first_clutter..trial.models.size {
      trial.unpin(pick)
      if trial.rng.below(4) > 0 { trial.resize(pick, 0) }
    }

    for _ in 0..shape.regions { trial.run(:clear) }
    trial.run(:append(1, u8(shape.region_size())))
  }
}

test "what a drop keeps of a big file can be cleared, whether it was promoted or not" (seed: u32) {
  set_time_limit(120s)
  for shape in shapes {
    // If the clutter is pinned, the file misses its later promotions.
    var trial = Trial.cluttered(shape, seed)
    trial.append(0, trial.rng.below(2 * shape.region_size()))
    is_pinning = trial.rng.below(4) > 0
    for pick in first_clutter..trial.models.size {
      if is_pinning { trial.checked_pin(pick) }
    }

    trial.append(0, trial.rng.below(trial.free_blocks() * shape.block_size + 1))
    for _ in 0..2 {
      count = trial.rng.choice([shape.region_size(), trial.rng.below(2 * shape.region_size())])
      trial.run(:drop_start(0, u8(count else panic("there are two choices"))))
      for pick in first_clutter..trial.models.size {
        if trial.rng.below(2) == 0 { trial.unpin(pick) }
      }

      for _ in 0..shape.regions { trial.run(:clear) }
    }
  }
}

test "the rules hold after each step on a new volume" (steps: List<Step>) {
  var trial = Trial.new(each(shapes), 0)
  for step in steps { trial.run(step) }
}

test "the rules hold after each step as a volume wears" (seed: u32) {
  set_time_limit(120s)
  for shape in shapes {
    var trial = Trial.new(shape, seed)
    for _ in 0..200 { trial.run(trial.random_step()) }
  }
}

// A list that grew as it was filled would cost a small mapping more than all its other work. It may
// still grow for a chunk that missed its promotion, so nothing is pinned here.
test "a mapping asks for no more memory than its pieces need" (seed: u32) {
  set_time_limit(120s)
  for shape in shapes {
    var trial = Trial.new(shape, seed)
    for _ in 0..100 {
      step = trial.random_step()
      if step is :pin(_) | :lasting_pin(_) { continue }
      trial.apply(step)
      for model in trial.models {
        var pieces = List<Piece>(), exact = List<Piece>()
        asked = sim.bytes_allocated(() => { pieces = trial.store.mapping(model.file) })

        // A short file's mapping is a list literal, and those have room for at least two items.
        expect asked <= sim.bytes_allocated(() => exact.reserve_exact(max(pieces.size, 2)))
      }
    }
  }
}
