// The six ewes of a lesson. A flock is known by its seed.
import random
import ./anatomy { LambCount }
import ./ewe { Level, Plan }

pub const flock_size = 6

// Everyone's first lesson is with this flock, and starts with a ewe that the vet helps with.
pub const first_flock: u32 = 7

// Her twins lie across her and well apart, so one slide up the middle shows each from head to tail.
pub const demonstration = Plan { seed: 24, level: :easy, lamb_count: 2 }

const levels: List<Level> = [:easy, :easy, :middling, :middling, :hard, :hard]

const names: List<Text> = [
  "Peigi", "Flora", "Kirsty", "Ishbel", "Effie", "Seonag", "Bella", "Mairi", "Oighrig", "Dolina",
  "Una", "Chrissie",
]

pub data Member { name: Text, plan: Plan }

pub fn members(seed: u32) -> List<Member> {
  var rng = random.new(seed)

  // Every call comes up, and two more are left to chance to make elimination harder.
  var counts: List<LambCount> = [2, 0, 1, 3, rng.below(4), rng.below(4)]
  rng.shuffle(edit counts[if seed == first_flock { 1 } else { 0 }..])

  var flock = List<Member>()
  for i, name in rng.sample(names, flock_size) {
    plan = Plan { seed: u32.wrap(rng.next()), level: levels[i], lamb_count: counts[i] }
    flock.push(Member {
      name,
      plan: if seed == first_flock and i == 0 { demonstration } else { plan },
    })
  }

  flock
}

test "a flock has six ewes with different names, and needs every call" (seed: u32) {
  flock = members(seed)
  expect flock.size == 6 and Set.of(flock.map(it => it.name)).size == 6
  expect Set.of(flock.map(it => it.plan.lamb_count)).size == 4
}

expect members(first_flock)[0].plan == demonstration
