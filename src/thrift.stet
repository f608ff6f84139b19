// Looks for a small set of scenes that covers each season. That's weighted set cover, so the answer
// is a good one and not always the best. It's only advice to `coverage.thin`, which means that a
// mistake here can waste space, but can't lose a view.
import ./scenes { Cell, Scene, positions }

// A complete scene, with its cells numbered from 0 within its season.
type Candidate {
  index: Size,
  cells: List<Size>,
  bytes: Size,
  is_pinned: Bool,
  is_picked: Bool = false,
}

// The picked candidates that show a cell. If there's just one, the sum of positions says which.
type Views { count: Int = 0, position_sum: Int = 0 }

// The choice for one season.
type Cover { candidates: List<Candidate>, views: List<Views> }

// What a candidate had to offer when it was last looked at. Later picks can only reduce that.
type Offer { at: Size, bytes: Size, new_cells: Size, clear_cells: Size }

// The fewest bytes for each new cell wins, and then the clearer scene.
fn is_better(a: Offer, b: Offer) -> Bool {
  (i128(a.bytes) * b.new_cells, -a.new_cells, -a.clear_cells, a.at)
    < (i128(b.bytes) * a.new_cells, -b.new_cells, -b.clear_cells, b.at)
}

fn Cover.new(scenes: [Scene], season: [Size], pinned: [Bool]) -> Cover {
  var numbers = Map<Cell, Size>(), candidates = List<Candidate>()
  for index in season {
    scene = scenes[index]
    var cells = List<Size>()
    for cell in scene.clear { cells.push(numbers.get_or_insert(cell, numbers.size)) }
    candidates.push(Candidate { index, cells, bytes: scene.bytes, is_pinned: pinned[index] })
  }

  var cover = Cover { candidates, views: List.filled(numbers.size, Views {}) }
  for at, index in season {
    if pinned[index] { cover.set_picked(at, true) }
  }

  cover
}

fn Cover.set_picked(edit self, at: Size, is_picked: Bool) {
  require @candidates[at].is_picked != is_picked

  @candidates[at].is_picked = is_picked
  change = if is_picked { 1 } else { -1 }
  for cell in @candidates[at].cells {
    @views[cell].count += change
    @views[cell].position_sum += change * at
  }
}

fn Cover.offer(self, at: Size) -> Offer? {
  candidate = @candidates[at]
  new_cells = candidate.cells.count(cell => @views[cell].count == 0)
  if new_cells == 0 { return none }
  Offer { at, bytes: candidate.bytes, new_cells, clear_cells: candidate.cells.size }
}

// Picks the best offer until every cell is covered.
fn Cover.fill(edit self) {
  var offers = Heap<Offer>()
  for at in 0..@candidates.size { offers.push(@offer(at) else continue, is_better) }
  while offers.pop(is_better) is some(earlier) {
    offer = @offer(earlier.at) else continue
    if offer == earlier { @set_picked(offer.at, true) } else { offers.push(offer, is_better) }
  }
}

// Unpicks as many of these picks as the rest can do without, largest first, and returns those.
fn Cover.drop_redundant(edit self, picks: [Size]) -> List<Size> {
  var dropped = List<Size>()
  for at in picks.sorted_by(at => -@candidates[at].bytes) {
    if not @candidates[at].is_pinned and @candidates[at].cells.all(cell => @views[cell].count > 1) {
      @set_picked(at, false)
      dropped.push(at)
    }
  }

  dropped
}

// Picks a candidate if the picks that it makes redundant are larger, or as large and more numerous.
fn Cover.try_exchange(edit self, at: Size) -> Bool {
  var rivals = List<Size>()
  for cell in @candidates[at].cells {
    if @views[cell].count == 1 { rivals.push_unique(@views[cell].position_sum) }
  }

  @set_picked(at, true)
  dropped = @drop_redundant(rivals)
  freed = dropped.sum(rival => i128(@candidates[rival].bytes))
  if (freed, dropped.size) > (i128(@candidates[at].bytes), 1) { return true }

  for rival in dropped { @set_picked(rival, true) }
  @set_picked(at, false)
  false
}

// The best offer at each step can lead to a dear whole, so this makes exchanges while any helps.
fn Cover.improve(edit self) {
  var has_improved = true
  while has_improved {
    has_improved = false
    _ = @drop_redundant(positions(@candidates).filter(at => @candidates[at].is_picked))
    for at in 0..@candidates.size {
      if not @candidates[at].is_picked and @try_exchange(at) { has_improved = true }
    }
  }
}

// Returns every scene, in the order in which to try dropping them, which puts the picks last.
pub fn drop_order(scenes: [Scene], pinned: [Bool]) -> List<Size> {
  claim every index in 0..scenes.size { result.has(index) }

  var is_picked = List.filled(scenes.size, false)
  complete = positions(scenes).filter(index => scenes[index].is_complete)
  for _, season in complete.group_by(index => scenes[index].season) {
    var cover = Cover.new(scenes, season, pinned)
    cover.fill()
    cover.improve()
    for candidate in cover.candidates { is_picked[candidate.index] = candidate.is_picked }
  }

  positions(scenes).sorted_by(index => is_picked[index])
}
