// What the drill cores say, and what can be deduced from it.
import ./growth { Block, Material, Sinking, is_built_on, most_sinking, rock, rock_rule, sea_level }

// What could be read from one block of a core. Most blocks come up too broken to give both.
pub data Sample { age: Int? = none, material: Material? = none }

// A core has a sample for each block of its column, from the floor up.
pub data Core { column: Size, floor: Int, samples: List<Sample> }

// All the evidence that a deduction may use. `sea` is today's sea level.
pub data Survey { ages: Size, sea: Int, cores: List<Core> = [] }

pub fn Sample.matches(self, block: Block) -> Bool {
  claim result == is_reading_of(self, block)

  (@age is none or @age == block.age) and (@material is none or @material == block.material)
}

// A block gives its age, its material, both or neither. Where there's no block, there's no reading.
pub spec fn is_reading_of(sample: Sample, block: Block?) -> Bool {
  sample == Sample {}
    or sample == Sample { age: block?.age }
    or sample == Sample { material: block?.material }
    or sample == Sample { age: block?.age, material: block?.material }
}

// Whether a whole history would have left today's sea level and every sample.
pub spec fn explains(history: [Sinking], survey: Survey) -> Bool {
  history.size == survey.ages
    and sea_level(history) == survey.sea
    and every core in survey.cores { explains_core(history, core) }
}

// This leaves out the core's length, so a deduction can't be relying on that.
pub spec fn explains_core(history: [Sinking], core: Core) -> Bool {
  blocks = rock_rule(core.floor, history)
  every at, sample in core.samples { is_reading_of(sample, blocks.get(at)) }
}

// Whether `start`, the first ages of a history, agrees with the cores so far and leaves today's sea
// within reach.
pub spec fn fits_so_far(start: [Sinking], survey: Survey) -> Bool {
  is_within_reach(start, survey) and every core in survey.cores { fits_core(start, core) }
}

pub spec fn is_within_reach(start: [Sinking], survey: Survey) -> Bool {
  sea_level(start) <= survey.sea <= sea_level(start) + most_sinking * (survey.ages - start.size)
}

pub spec fn fits_core(start: [Sinking], core: Core) -> Bool {
  blocks = rock_rule(core.floor, start)
  every at, sample in core.samples { not contradicts(sample, blocks.get(at), start.size) }
}

// Whether a sample is at odds with what's in its place after so many ages. Where there's no block
// yet, only a sample from an age that's over is.
pub spec fn contradicts(sample: Sample, block: Block?, ages: Int) -> Bool {
  if block is not none { return not is_reading_of(sample, block) }
  sample.age is some(age) and age <= ages
}

// Whether `start` stops fitting within `lookahead` more ages, however those go.
pub spec fn is_ruled_out(start: [Sinking], survey: Survey, lookahead: Size) -> Bool {
  every longer: List<Sinking> {
    if start.is_prefix_of(longer) and longer.size == min(start.size + lookahead, survey.ages) {
      not fits_so_far(longer, survey)
    }
  }
}

// Whether someone who knows the ages before `age` can rule out each of its wrong sinkings.
pub spec fn is_deducible(age: Int, history: [Sinking], survey: Survey, lookahead: Size) -> Bool {
  1 <= age <= history.size and every wrong: Sinking {
    wrong == history[age - 1] or is_ruled_out(history[..age - 1] + [wrong], survey, lookahead)
  }
}

// Later ages can't mend a start that doesn't fit.
pub proof fn misfits_last(start: [Sinking], longer: [Sinking], survey: Survey) {
  require start.is_prefix_of(longer)
  claim if fits_so_far(longer, survey) { fits_so_far(start, survey) }

  // The sea never falls, and rises by at most `most_sinking` in an age.
  prove 0 <= sea_level(longer) - sea_level(start) <= most_sinking * (longer.size - start.size)
  prove every core in survey.cores {
    if fits_core(longer, core) { fits_core(start, core) }
  } by {
    growth.later_ages_only_add(core.floor, longer, start)
  }
}

pub fn Core.is_left_by(self, history: [Sinking]) -> Bool {
  claim result
    == (explains_core(history, self) and @samples.size == rock_rule(@floor, history).size)

  blocks = rock(@floor, history)
  if blocks.size != @samples.size { return false }
  for at, sample in @samples {
    if not sample.matches(blocks[at]) { return false }
  }

  true
}

// The position of the lowest sample that contradicts `start`, which is the first ages of a history.
// A sample above the rock so far contradicts it by being of an age that's already over.
pub fn Core.first_clash(self, start: [Sinking]) -> Size? {
  claim (result is none) == fits_core(start, self)
  claim if result is some(at) {
    at < @samples.size and contradicts(@samples[at], rock_rule(@floor, start).get(at), start.size)
  }

  claim every history: List<Sinking> {
    if start.is_prefix_of(history) and explains_core(history, self) { result is none }
  }

  prove every history: List<Sinking> {
    if start.is_prefix_of(history) { is_built_on(@floor, history, start) }
  } by {
    growth.later_ages_only_add(@floor, history, start)
  }

  blocks = rock(@floor, start)
  for at, sample in @samples {
    if blocks.get(at) is some(block) {
      if not sample.matches(block) { return at }
    } else if sample.age is some(age) and age <= start.size {
      return at
    }
  }

  none
}

// Whether the ages after `start` could bring the sea to today's level.
pub fn Survey.can_reach_sea(self, start: [Sinking]) -> Bool {
  claim result == is_within_reach(start, self)

  0 <= @sea - sea_level(start) <= most_sinking * (@ages - start.size)
}

// Whether a history could begin with `start`, as far as trying `lookahead` more ages can tell.
pub fn Survey.allows(self, start: [Sinking], lookahead: Size) -> Bool {
  decreases lookahead
  claim result == not is_ruled_out(start, self, lookahead)

  // A history that explains the evidence is never ruled out.
  claim every history: List<Sinking> {
    if start.is_prefix_of(history) and explains(history, self) { result }
  }

  prove every longer: List<Sinking> {
    if start.is_prefix_of(longer) and fits_so_far(longer, self) { fits_so_far(start, self) }
  } by {
    misfits_last(start, longer, self)
  }

  if not @can_reach_sea(start) { return false }
  if @cores.any(core => core.first_clash(start) is not none) { return false }
  if lookahead == 0 or start.size >= @ages { return true }
  for next in 0..=most_sinking {
    if @allows(start + [next], lookahead - 1) { return true }
  }

  false
}

// The other sinkings that `age` could still have had, for someone who knows the ages before it.
pub fn Survey.rivals(self, history: [Sinking], age: Size, lookahead: Size) -> List<Sinking> {
  require 1 <= age <= history.size
  claim every other: Sinking {
    result.has(other)
      == (other != history[age - 1]
        and not is_ruled_out(history[..age - 1] + [other], self, lookahead))
  }

  claim every other: List<Sinking> {
    if result.is_empty() and history[..age - 1].is_prefix_of(other) and explains(other, self) {
      history[..age].is_prefix_of(other) or other.size < age
    }
  }

  var found = List<Sinking>()
  for sinking in 0..=most_sinking {
    if sinking != history[age - 1] and @allows(history[..age - 1] + [sinking], lookahead) {
      found.push(sinking)
    }
  }

  found
}

// Whether each age's sinking can be deduced in turn, from the oldest.
pub fn Survey.settles(self, history: [Sinking], lookahead: Size) -> Bool {
  require history.size == @ages
  claim result == every age in 1..=history.size { is_deducible(age, history, self, lookahead) }
  claim every other: List<Sinking> {
    if result and explains(other, self) { other == history }
  }

  for age in 1..=history.size {
    invariant every other: List<Sinking> {
      if explains(other, self) { history[..age - 1].is_prefix_of(other) }
    }

    if not @rivals(history, age, lookahead).is_empty() { return false }
  }

  true
}
