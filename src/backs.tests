import random
import ./samples

// Returns each of a node's backs, as its choices from the front to the wall, and checks that the
// node's own fields hold for it.
fn Backs.checked_paths(self, index: Size, catalog: Catalog) -> List<List<Size>> {
  node = @nodes[index]
  var paths = List<List<Size>>()
  match node.shape {
    :last(choice) => paths.push([Int(choice)])
    :covered(choice, behind) => for path in @checked_paths(Int(behind), catalog) {
      longer: List<Size> = [Int(choice)]
      if catalog.choices[path[0]].kind != node.kind { paths.push(longer + path) }
    }
    :group(first, end) => for member in first..end {
      paths.append(@checked_paths(Int(member), catalog))
    }
  }

  for path in paths {
    expect node.least.fits(amount_of(path, catalog))
    expect node.ending <= (u32(path[path.size - 1]), u32(path.get(path.size - 2) else 0))
    expect node.kind == mixed or node.kind == catalog.choices[path[0]].kind
  }

  paths
}

fn amount_of(path: [Size], catalog: Catalog) -> Amount {
  var total = choices.nothing
  for index in path { total = total.plus(catalog.choices[index].amount) }
  total
}

fn every_back(catalog: Catalog, left: Amount) -> List<List<Size>> {
  var paths = List<List<Size>>()
  for index, choice in catalog.choices {
    if not choice.amount.fits(left) { continue }
    alone: List<Size> = [index]
    if choice.can_end() { paths.push(alone) }
    for path in every_back(catalog, left.minus(choice.amount)) {
      if catalog.choices[path[0]].kind != choice.kind { paths.push(alone + path) }
    }
  }

  paths
}

test "each tree has every back that fits, once" (seed: u32) {
  var rng = random.new(u64(seed))
  (materials, targets) = (samples.draw_stock(edit rng, rows: 9), samples.draw_targets(edit rng))
  limit = Amount { depth: 100, pieces: 5, cost: samples.draw(edit rng, 1000, 4000) }
  catalog = Catalog(choices.all(materials, targets, limit), targets, :at(0), 100)
  backs = Backs(catalog, limit)
  expect backs.roots.size == 3 or every_back(catalog, limit).is_empty()
  for index, root in backs.roots {
    left = Amount { ..limit, pieces: index + 1 }
    found = backs.checked_paths(root, catalog).filter(path => amount_of(path, catalog).fits(left))
    expect found.sorted() == every_back(catalog, left).sorted()
  }
}
