fn dated(age: Int) -> Sample { Sample { age } }
fn made_of(material: Material) -> Sample { Sample { material } }

const lost = Sample {}

fn one_core(ages: Size, sea: Int, take samples: List<Sample>) -> Survey {
  Survey { ages, sea, cores: [Core { column: 0, floor: 0, samples }] }
}

test "a sample clashes with rock of another age or material, and with an age that passed it by" {
  core = Core { column: 0, floor: 0, samples: [made_of(:coral), dated(1), dated(2)] }
  expect core.first_clash([1]) == 1
  expect core.first_clash([2]) is none
  expect core.first_clash([3]) == 0
  expect core.first_clash([1, 2]) == 1
  expect core.first_clash([2, 0]) == 2
}

test "today's sea level alone settles the last age" {
  survey = Survey { ages: 2, sea: 3 }
  expect survey.rivals([2, 1], 1, 0) == [0, 1, 3]
  expect survey.rivals([2, 1], 2, 0) == []
  expect not survey.settles([2, 1], 0)
}

test "an age's one block has to be known as coral, or it could be sand from a fall of three" {
  vague = one_core(3, 5, [lost, dated(1), dated(2), dated(3), lost])
  expect vague.rivals([2, 1, 2], 2, 0) == [3]
  clear = one_core(3, 5, [lost, dated(1), Sample { age: 2, material: :coral }, dated(3), lost])
  expect clear.settles([2, 1, 2], 0)
}

test "some cores only settle an age for someone who looks ahead" {
  // If age 1 were any thinner, age 2 couldn't build coral up to row 4.
  survey = one_core(3, 5, [lost, lost, lost, dated(2), dated(3)])
  expect survey.rivals([2, 2, 1], 1, 0) == [0, 1, 3]
  expect survey.rivals([2, 2, 1], 1, 1) == []
}

test "looking ahead to the end finds just the rivals that trying every history does" (
  history: [Sinking; 3],
  kept: u16,
) {
  floor = each(-2, 0, 1)
  var samples = List<Sample>()
  for at, block in rock(floor, history) {
    samples.push(if (kept >> at) & 1 == 1 { dated(block.age) } else { lost })
  }

  survey = Survey { ages: 3, sea: sea_level(history), cores: [Core { column: 0, floor, samples }] }
  var firsts = Set<Int>()
  for code in 0..64 {
    other: List<Sinking> = [code / 16, code / 4 % 4, code % 4]
    blocks = rock(floor, other)
    var fits = sea_level(other) == survey.sea
    for at, sample in samples {
      if sample.age is some(age) and blocks.get(at)?.age != age { fits = false }
    }

    if fits and other[0] != history[0] { firsts.add(other[0]) }
  }

  expect Set.of(survey.rivals(history, 1, 2).map(sinking => Int(sinking))) == firsts
}
