const facts = Facts { clock: 0, duration: 60, energy: 10, power: 0, current: none }

const holds = Restriction.at_least(:energy, 10)
const does_not_hold = Restriction.below(:energy, 10)
const untestable = Restriction.below(:current, 32)

fn element(dimensions: [Dimension], take restrictions: List<Restriction> = []) -> Element {
  Element {
    components: dimensions.map(dimension => Component { dimension, price: "1" }),
    restrictions,
  }
}

fn winner(take elements: List<Element>, dimension: Dimension = :energy) -> Outcome {
  Tariff { currency: "EUR", elements }.winner(dimension, facts)
}

test "the first element whose restrictions all hold wins" {
  expect winner([element([:energy], [holds]), element([:energy])]) == :priced(0)
  expect winner([element([:energy], [holds, does_not_hold]), element([:energy])]) == :priced(1)
}

test "a match for energy doesn't hide a later parking price" {
  elements: List<Element> = [element([:energy]), element([:energy, :parking_time])]
  expect winner(elements, :energy) == :priced(0)
  expect winner(elements, :parking_time) == :priced(1)
}

test "a dimension with no match is unpriced" {
  expect winner([element([:energy], [does_not_hold]), element([:flat_fee])]) == :unpriced
}

test "a restriction that can't be tested only matters if the winner depends on it" {
  expect winner([element([:energy], [untestable]), element([:energy])])
    == :undecided([0], :element(1))
  expect winner([element([:energy]), element([:energy], [untestable])]) == :priced(0)
  expect winner([element([:energy], [untestable, does_not_hold]), element([:energy])]) == :priced(1)
  expect winner([element([:flat_fee], [untestable]), element([:energy])]) == :priced(1)
}

test "the doubtful elements end at the first match, if there is one" {
  doubtful = element([:energy], [:unsupported("min_soc")])
  ruled_out = element([:energy], [does_not_hold])
  expect winner([doubtful, ruled_out, doubtful]) == :undecided([0, 2], :unpriced)
  expect winner([doubtful, doubtful, element([:energy]), doubtful])
    == :undecided([0, 1], :element(2))
}

test "of two elements with the same limit, the second only gets a turn if the first may fail" {
  tier = element([:energy], [untestable])
  members_tier = element([:energy], [untestable, :unsupported("members_only")])
  expect winner([tier, tier, element([:energy])]) == :undecided([0], :element(2))
  expect winner([tier, members_tier]) == :undecided([0], :unpriced)
  expect winner([members_tier, members_tier, tier]) == :undecided([0, 1, 2], :unpriced)
}

test "the smallest gap between tiers is a choice" {
  low = element([:energy], [:below(:current, 32)])
  expect winner([low, element([:energy], [:at_least(:current, each(31, 32))])])
    == :undecided([0, 1], :not_needed)
  expect winner([low, element([:energy], [:at_least(:current, 33)])])
    == :undecided([0, 1], :unpriced)
}
