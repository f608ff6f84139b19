// Looks for a small set of scenes that covers each season. That's weighted set cover, so the answer
// is a good one and not always the best. It's only advice to `coverage.thin`, which means that a
// mistake here can waste space, but can't lose a view.
import ./scenes { Cell, Scene, positions }

// A complete scene, with its cells numbered from 0 within its season.
type Candidate { index: Size, cells: List<Size>, bytes: Size, is_picked: Bool = false }

// The choice for one season, with the number of picked scenes that show each cell.
type Cover { candidates: List<Candidate>, views: List<Int> }

// What a candidate had to offer when it was last looked at. Later picks can only reduce that.
type Offer { at: Size, bytes: Size, new_cells: Size, clear_cells: Size }

// The fewest bytes for each new cell wins, and then the clearer scene.
fn is_better(a: Offer, b: Offer) -> Bool {
  (i128(a.bytes) * b.new_cells, -a.new_cells, -a.clear_cells, a.at)
    < (i128(b.bytes) * a.new_cells, -b.new_cells, -b.clear_cells, b.at)
}

fn Cover.new(scenes: [Scene], season: [Size], pinned: [Bool]) -> Cover {
  var numbers = Map<Cell, Size>(), candidates = List<Candidate>()
  for index in season {
    scene = scenes[index]
    var cells = List<Size>()
    for cell in scene.clear { cells.push(numbers.get_or_insert(cell, numbers.size)) }
    candidates.push(Candidate { index, cells, bytes: scene.bytes })
  }

  var cover = Cover { candidates, views: List.filled(numbers.size, 0) }
  for at, index in season {
    if pinned[index] { cover.pick(at) }
  }

  cover
}

fn Cover.pick(edit self, at: Size) {
  @candidates[at].is_picked = true
  for cell in @candidates[at].cells { @views[cell] += 1 }
}

fn Cover.offer(self, at: Size) -> Offer? {
  candidate = @candidates[at]
  new_cells = candidate.cells.count(cell => @views[cell] == 0)
  if new_cells == 0 { return none }
  Offer { at, bytes: candidate.bytes, new_cells, clear_cells: candidate.cells.size }
}

// Picks the best offer until every cell is covered.
fn Cover.fill(edit self) {
  var offers = Heap<Offer>()
  for at in 0..@candidates.size { offers.push(@offer(at) else continue, is_better) }
  while offers.pop(is_better) is some(earlier) {
    offer = @offer(earlier.at) else continue
    if offer == earlier { @pick(offer.at) } else { offers.push(offer, is_better) }
  }
}

// Returns every scene, in the order in which to try dropping them: first those that weren't picked,
// and then the picks from the largest down, since later picks can make an early one unnecessary.
pub fn drop_order(scenes: [Scene], pinned: [Bool]) -> List<Size> {
  var is_picked = List.filled(scenes.size, false)
  complete = positions(scenes).filter(index => scenes[index].is_complete)
  for _, season in complete.group_by(index => scenes[index].season) {
    var cover = Cover.new(scenes, season, pinned)
    cover.fill()
    for candidate in cover.candidates { is_picked[candidate.index] = candidate.is_picked }
  }

  positions(scenes).sorted_by(index => (is_picked[index], -scenes[index].bytes, -index))
}
