import random
import ./brief { Brief }
import ./samples

// Rules nothing out, but is spent once a heat has taken its `fill` of stacks, and drops the rest.
type Collector { fill: Int, paths: List<List<Size>> = [], is_full: Bool = false }

Collector is Referee {
  spec fn fits(self, _brief: Brief) -> Bool { true }
  spec fn is_settled(self) -> Bool { true }

  fn is_spent(self) -> Bool { @is_full }
  fn heat(self, _catalog: Catalog) -> Collector { Collector { fill: @fill, is_full: @is_full } }
  fn review(edit self, _brief: Brief) {}
  fn settle(edit self, _brief: Brief) {}
  fn is_hopeful(self, _front: Front, _back: [Packed], _least: Amount) -> Bool { true }
  fn keep_hopeful(edit self, _front: Front, edit _nodes: List<u32>, _all: [Node]) {}

  fn merge(edit self, take heat: Collector) {
    if heat.is_full { @is_full = true }
    @paths.append(take heat.paths)
  }

  fn enter(
    edit self,
    path: [Size],
    _front: Front,
    _last: [Packed],
    _catalog: Catalog,
    _brief: Brief,
  ) {
    if @paths.size < @fill { @paths.push(path) } else { @is_full = true }
  }
}

test "a walk that's stopped and carried on, again and again, enters every stack" (seed: u32) {
  var rng = random.new(u64(seed))
  (materials, targets) = (samples.draw_stock(edit rng, rows: 8), samples.draw_targets(edit rng))
  limit = Amount { depth: 100, pieces: 1 + rng.below(5), cost: samples.draw(edit rng, 1000, 4000) }
  all = choices.all(materials, targets, limit)
  job = Job(Brief { choices: all, targets, incidence: :at(0), limit }, :on_the_mean)

  var collector = Collector { fill: rng.below(3) }, progress = Progress()
  while not job.run(edit collector, edit progress) {
    expect collector.is_full
    (collector.fill, collector.is_full) = (2 * collector.fill + 1, false)
  }

  expect Set.of(collector.paths) == Set.of(samples.every_path(all, limit))
}
