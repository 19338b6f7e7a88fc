// The six ewes of a lesson. A flock is known by its seed and its kind.
import random
import ./anatomy { LambCount }
import ./ewe { Level, Plan }
import ./gas { random_pockets }
import ./kind { Kind }

pub const flock_size = 6

// Everyone's first lesson is with this flock, and starts with a ewe that the vet helps with.
pub const first_flock: u32 = 7

// Her twins lie across her and well apart, so one slide up the middle shows each from head to tail.
pub const demonstration_plan = Plan { seed: 24, level: :easy, lamb_count: 2 }

const levels: List<Level> = [:easy, :easy, :middling, :middling, :hard, :hard]

const names: List<Text> = [
  "Peigi", "Flora", "Kirsty", "Ishbel", "Effie", "Seonag", "Bella", "Mairi", "Oighrig", "Dolina",
  "Una", "Chrissie",
]

pub data Member { name: Text, plan: Plan }

pub fn members(seed: u32, kind: Kind) -> List<Member> {
  is_first = seed == first_flock and kind == :clipped
  var rng = random.new(seed)

  // Every call comes up, and two more are left to chance to make elimination harder.
  var counts: List<LambCount> = [2, 0, 1, 3, rng.below(4), rng.below(4)]
  rng.shuffle(edit counts[if is_first { 1 } else { 0 }..])

  var flock = List<Member>()
  for i, name in rng.sample(names, flock_size) {
    pockets = random_pockets(if kind == :hill { levels[i].pockets } else { 0 }, edit rng)
    plan = Plan {
      seed: u32.wrap(rng.next()),
      level: levels[i],
      lamb_count: counts[i],
      kind,
      pockets,
    }

    flock.push(Member { name, plan: if is_first and i == 0 { demonstration_plan } else { plan } })
  }

  flock
}

test "a flock has six ewes with different names, and needs every call" (seed: u32, kind: Kind) {
  flock = members(seed, kind)
  expect flock.size == 6 and Set.of(flock.map(it => it.name)).size == 6
  expect Set.of(flock.map(it => it.plan.lamb_count)).size == 4
}

expect members(first_flock, :clipped)[0].plan == demonstration_plan
expect members(first_flock, :hill).all(it => it.plan.kind == :hill)

test "a hill flock has the same levels, with more gas as they get harder" (seed: u32) {
  (hill, clipped) = (members(seed, :hill), members(seed, :clipped))
  expect hill.map(it => it.plan.level) == clipped.map(it => it.plan.level)
  expect hill.map(it => it.plan.pockets.size) == [1, 1, 2, 2, 3, 3]
  expect hill.all(it => it.plan.kind == :hill) and clipped.all(it => it.plan.pockets.is_empty())
}

test "pockets come in every size and place, however many lambs she has" {
  lambs = each(0..=3)
  plans =
    List.filled_by(2000, seed => members(u32(seed), :hill)).flat_map(it => it.map(ewe => ewe.plan))
  pockets = plans.filter(plan => plan.lamb_count == lambs).flat_map(plan => plan.pockets)
  for (values, least, most) in [
    (pockets.map(it => it.x), -75, 75),
    (pockets.map(it => it.y), 15, 75),
    (pockets.map(it => it.width), 30, 40),
  ] {
    expect Set.of(values).size == most - least + 1
    mean = F64(values.sum()) / F64(values.size)
    expect mean.is_near(F64(least + most) / 2.0, F64(most - least) / 50.0)
  }
}
