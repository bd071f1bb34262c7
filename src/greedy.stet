// Fills in a setup so that it has as many of the wanted pairs as a greedy search can find.
import random { Rng }
import ./search
import ./setups { Choice, Pair, Setup, Space }

// Each attempt takes the factors in another order. More attempts than this gain very little.
const attempt_count = 20

// Returns an allowed setup that includes `start`, or none if there isn't one. It takes
// `favored` values wherever it can, even if others have more of the wanted pairs. Among equals, it
// takes those with the fewest `doubted` pairs.
pub fn fill(
  space: Space,
  start: Setup,
  wanted: Set<Pair>,
  favored: Set<Choice>,
  doubted: Set<Pair>,
  edit rng: Rng,
) -> Setup? {
  claim if result is some(setup) { setup.includes(start) }

  if not search.can_complete(space, start) { return none }
  attempts =
    List.filled_by(attempt_count, _ => fill_once(space, start, wanted, favored, doubted, edit rng))
  attempts.max_by(setup => {
    favored_count = setup.choices().count(choice => favored.has(choice))
    pairs = setup.pairs()
    (favored_count, pairs.count(pair => wanted.has(pair)), -pairs.count(pair => doubted.has(pair)))
  })
}

fn fill_once(
  space: Space,
  start: Setup,
  wanted: Set<Pair>,
  favored: Set<Choice>,
  doubted: Set<Pair>,
  edit rng: Rng,
) -> Setup {
  claim result.includes(start)

  var setup = copy start
  for factor in shuffled_below(space.value_counts.size, edit rng) {
    if setup.value_of(factor) is not none { continue }
    chosen = setup.choices()
    var options =
      shuffled_below(space.value_counts[factor], edit rng).map(value => Choice { factor, value })
    options.sort_by_int(option => chosen.count(other => doubted.has(Pair.of(option, other))))
    options.sort_by_int(option => -chosen.count(other => wanted.has(Pair.of(option, other))))
    options.sort_by(option => not favored.has(option))
    best = options.first_where(option => search.can_complete(space, setup.with_choice(option)))
      else panic("the setup could be completed before this factor, so some value fits")
    setup = setup.with_choice(best)
  }

  setup
}

fn shuffled_below(count: Size, edit rng: Rng) -> List<Size> {
  var numbers = List.filled_by(count, number => Size(number))
  rng.shuffle(edit numbers)
  numbers
}
