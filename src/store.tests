// Whole edits and searches, against the plain model. Other topics are in src/store_tests/.
import random
import ./model
import ./samples { Filters, Spread }
import ./store_tests/parks { expect_same_answers, grid_tree, next_edit }
import ./syntax

with parks

// Makes one edit, as it would be made to a store that's too large for an edit to upgrade.
pub fn change_without_upgrade(asked: Edit) {
  var writer = Pager.open("park", :writing)
  make_edit(edit writer, asked)
  expect writer.commit() == :applied
}

test "a store agrees with a plain map, as it fills and empties" (seed: u32, spread: Spread) {
  set_time_limit(120s)
  var rng = random.new(seed), plain = Map<Int, Asset>()
  create("park", 4 + rng.below(5))
  for _ in 0..6 {
    edits = List.filled_by(rng.below(50), _ => next_edit(edit rng, spread, edit plain))
    expect change("park", edits) == :applied
    expect_same_answers(edit rng, spread, plain)
  }

  expect change("park", plain.keys().map(id => Edit.remove(id))) == :applied
  expect_same_answers(edit rng, spread, Map())
  summary = check("park")
  expect summary.pages - summary.free_pages == 3
}

test "pages of any fanout stay neither too full nor too empty, whatever size the details are" (
  seed: u32,
) {
  set_time_limit(120s)
  var rng = random.new(seed), plain = Map<Int, Asset>()
  create("park", if rng.below(3) == 0 { 160 } else { 4 + rng.below(157) })
  for _ in 0..4 {
    edits = List.filled_by(40, _ => next_edit(edit rng, :surveyed, edit plain))
    expect change("park", edits) == :applied and check("park").assets == plain.size
  }

  expect all("park") == plain.values().sorted_by(asset => asset.id)
}

test "filtered searches agree with checking every asset" (seed: u32) {
  set_time_limit(120s)
  var rng = random.new(seed), plain = Map<Int, Asset>()
  create("park", 4 + rng.below(9))
  edits = List.filled_by(rng.below(150), _ => next_edit(edit rng, :surveyed, edit plain))
  expect change("park", edits) == :applied
  for count in [1, 1, 2, 3, 5, 99] {
    Filters { kinds, where, without } = samples.filters(edit rng)
    filter = syntax.parse_filter(kinds, where.map(((key, value)) => "{key}={value}"), without)
    kept = model.passing(plain.values().sorted_by(asset => asset.id), where, without)
    area = samples.area(edit rng, :surveyed)
    expect all("park", filter) == model.of_kinds(kept, kinds)
    expect in_area("park", area, filter) == model.in_area(kept, area, kinds).map(id => plain[id])
    expect nearest("park", area.low, count, filter)
        .map(near => (near.asset, near.distance.centimeters()))
      == model.nearest(kept, area.low, count, kinds).map(((id, gap)) => (plain[id], gap))
  }
}

test "a trail that goes over the same ground again is removed completely" {
  var rng = random.new(1)
  ends = [samples.point(edit rng, :ordinary), samples.point(edit rng, :ordinary)]
  laps = Asset { id: 1, kind: :trail, points: List.filled_by(50, at => ends[at % 2]) }
  create("park", 4)
  expect change("park", [:add(laps), :remove(1)]) == :applied
  expect in_area("park", Rect.spanning(ends[0], ends[1])).is_empty()
}

test "filling and emptying a store again doesn't grow its file" {
  var rng = random.new(1)
  spread: Spread = each(:ordinary, :surveyed)
  additions = List.filled_by(40, id => Edit.add(samples.asset(edit rng, spread, id)))
  create("park", 4)
  sizes = List.filled_by(3, _ => {
    expect change("park", additions) == :applied
    expect change("park", List.filled_by(40, id => Edit.remove(id))) == :applied
    Fs.files["park/pages"].size
  })

  expect sizes[2] == sizes[0]
}

test "the space that details give up is used again" {
  largest = samples.largest_details()
  create("park", each(4, 160))
  expect change("park", List.filled_by(4, id => Edit.add(grid_tree(id)))) == :applied
  sizes = List.filled_by(4, id => {
    expect change("park", [:set(id, largest), :set(id, largest)]) == :applied
    expect find("park", id)?.details == largest
    expect change("park", [:unset(id, largest.keys())]) == :applied
    check("park").pages
  })

  // Where a page splits depends on the asset's neighbors.
  expect sizes[3] <= sizes[0] + 3
}
