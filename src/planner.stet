// Decides what happens to each scene, and why. It uses no ports.
import ./brackets { Clearing, Histories }
import ./coverage { Look, Viewers }
import ./gaps { Gap }
import ./scenes { Cell, Scene, positions }
import ./thrift
import ./waiting { Event, Needs, Outlook, Unknowns }

// What a scene shows that no other survivor does.
pub data Reasons {
  sole_cells: List<Cell>,     // the cells that it alone shows in its season
  clearings: List<Clearing>,  // the clearings that it brackets
  needs: Needs = Map(),       // the cells for which it may be needed, once more days are known
}

fn Reasons.is_empty(self) -> Bool {
  @sole_cells.is_empty() and @clearings.is_empty() and @needs.is_empty()
}

pub type Verdict =
  | keep(Reasons)
  | wait(Reasons)                  // it isn't kept, but may be needed
  | hold(Reasons)                  // it has missing files, but would be needed if it were repaired
  | remove(stand_ins: List<Size>)  // these survivors make it unnecessary
  | spare                          // it could go, but its room isn't wanted

pub data Plan {
  verdicts: List<Verdict>,  // one for each scene, in the same order
  removals: List<Size>,     // the scenes to remove, in the order in which they go
  gaps: List<Gap>,
}

// Whether the removals are just the scenes with that verdict, once each.
pub spec fn Plan.lists_its_removals(self) -> Bool {
  @removals.all_distinct(index => index)
    and (every index in @removals { @verdicts.get(index) is some(:remove(_)) })
    and every index, verdict in @verdicts {
      if verdict is :remove(_) { @removals.has(index) }
    }
}

spec fn Plan.kept(self) -> [Bool] { @verdicts.map(verdict => verdict is :keep(_)) }

// Whether a scene shows a clearing's cell, and no survivor does from a date in between.
spec fn is_bracket(scenes: [Scene], kept: [Bool], index: Int, clearing: Clearing) -> Bool {
  scenes.get(index) is some(scene)
    and scene.clear.has(clearing.cell)
    and not any other in 0..min(scenes.size, kept.size) {
      kept[other] and brackets.is_closer(scenes[other], scene.date, clearing)
    }
}

spec fn is_needed(scenes: [Scene], clearings: [Clearing], kept: [Bool], index: Int) -> Bool {
  coverage.has_sole_view(scenes, kept, index)
    or any clearing in clearings { is_bracket(scenes, kept, index, clearing) }
}

// Whether the reasons are all that would be lost with a scene, and nothing else.
spec fn Reasons.are_exact(
  self,
  scenes: [Scene],
  clearings: [Clearing],
  kept: [Bool],
  index: Int,
) -> Bool {
  (every cell: Cell {
    @sole_cells.has(cell) == coverage.is_sole_view(scenes, kept, index, cell)
  })
    and every clearing: Clearing {
      @clearings.has(clearing)
        == (clearings.has(clearing) and is_bracket(scenes, kept, index, clearing))
    }
}

// Whether the stand-ins that are kept show each of a scene's cells in its season, and are closer
// than it is to each clearing that it shows.
pub spec fn can_replace(
  stand_ins: [Size],
  scene: Scene,
  scenes: [Scene],
  kept: [Bool],
  clearings: [Clearing],
) -> Bool {
  (every cell in scene.clear {
    any other in stand_ins {
      other < scenes.size
        and kept.get(other) == true
        and coverage.shows(scenes[other], Look { season: scene.season, cell })
    }
  })
    and every clearing in clearings {
      if scene.clear.has(clearing.cell) {
        any other in stand_ins {
          other < scenes.size
            and kept.get(other) == true
            and brackets.is_closer(scenes[other], scene.date, clearing)
        }
      }
    }
}

// Whether each scene that's removed has complete stand-ins, which stay and show all of its cells.
pub spec fn Plan.is_safe_for(self, scenes: [Scene]) -> Bool {
  @verdicts.size == scenes.size and every index, verdict in @verdicts {
    if verdict is :remove(stand_ins) {
      can_replace(stand_ins, scenes[index], scenes, @kept(), []) and every other in stand_ins {
        @verdicts.get(other) is some(:keep(_) | :wait(_)) and scenes[other].is_complete
      }
    }
  }
}

// The scenes that are kept, indexed by what they show.
type Survivors {
  kept: List<Bool>,
  viewers: Viewers,
  histories: Histories,
  clearings_at: Map<Cell, List<Clearing>>,
  listed: ProofOnly<List<Clearing>>,
}

spec fn Survivors.describes(self, scenes: [Scene]) -> Bool {
  @viewers.describes(scenes, @kept)
    and (every clearing in @listed { @histories.describes(scenes, @kept, clearing.cell) })
    and every cell: Cell, clearing: Clearing {
      (@clearings_at.get(cell) is some(here) and here.has(clearing))
        == (@listed.has(clearing) and clearing.cell == cell)
    }
}

fn Survivors.new(scenes: [Scene], take kept: List<Bool>, clearings: [Clearing]) -> Survivors {
  claim result.kept == old kept and result.listed == clearings and result.describes(scenes)

  Survivors {
    viewers: Viewers.among(scenes, kept),
    histories: Histories.among(scenes, kept, brackets.cells_of(clearings)),
    clearings_at: clearings.group_by(clearing => clearing.cell),
    kept,
    listed: proof_only(clearings),
  }
}

// How a scene stands with the dated clearings on its cells.
type Standing {
  clearings: List<Clearing>,  // the ones that it brackets
  closer: Set<Size>,          // for each of the others, a survivor that's closer to it
}

fn Survivors.weigh_clearings(self, scenes: [Scene], index: Size) -> Standing {
  proved require @describes(scenes)
  claim every other in result.closer { @kept.get(other) == true }
  claim every clearing: Clearing {
    result.clearings.has(clearing)
      == (@listed.has(clearing) and is_bracket(scenes, @kept, index, clearing))
  }

  claim every clearing in @listed {
    if scenes[index].clear.has(clearing.cell) {
      result.clearings.has(clearing) or any other in result.closer {
        brackets.is_closer(scenes[other], scenes[index].date, clearing)
      }
    }
  }

  scene = scenes[index]
  var closer = Set<Size>(), clearings = List<Clearing>()
  for at, cell in scene.clear {
    invariant every other in closer { @kept.get(other) == true }
    invariant every clearing: Clearing {
      clearings.has(clearing)
        == (@listed.has(clearing)
          and scene.clear[..at].has(clearing.cell)
          and is_bracket(scenes, @kept, index, clearing))
    }

    invariant every clearing in @listed {
      if scene.clear[..at].has(clearing.cell) {
        clearings.has(clearing)
          or any other in closer { brackets.is_closer(scenes[other], scene.date, clearing) }
      }
    }

    here = @clearings_at.get(cell) else continue
    spec earlier = closer
    for next, clearing in here {
      invariant every other in earlier { closer.has(other) }
      invariant every other in closer { @kept.get(other) == true }
      invariant every one: Clearing {
        clearings.has(one)
          == (@listed.has(one)
            and (scene.clear[..at].has(one.cell) or here[..next].has(one))
            and is_bracket(scenes, @kept, index, one))
      }

      invariant every one in here[..next] {
        clearings.has(one)
          or any other in closer { brackets.is_closer(scenes[other], scene.date, one) }
      }

      match @histories.closer_view(scenes, scene.date, clearing) {
        some(view) => closer.add(view)
        none => clearings.push(clearing)
      }
    }
  }

  Standing { clearings, closer }
}

// Returns, in order, the scenes that replace one. They're a survivor for each of its cells in its
// season, those that are closer to its dated clearings, and those that are nearer to the possible
// days of the others.
fn Survivors.stand_ins(
  self,
  scenes: [Scene],
  scene: Scene,
  closer: Set<Size>,
  nearer: Set<Size>,
) -> List<Size> {
  proved require @viewers.describes(scenes, @kept)
  claim every other in closer { result.has(other) }
  claim every other in nearer { result.has(other) }
  claim every other in result {
    @kept.get(other) == true or closer.has(other) or nearer.has(other)
  }

  claim every cell in scene.clear {
    look = Look { season: scene.season, cell }
    if coverage.is_shown(scenes, @kept, look) {
      any other in result {
        @kept.get(other) == true and coverage.shows(scenes[other], look)
      }
    }
  }

  var all = Set<Size>()
  for at, cell in scene.clear {
    invariant every other in all { @kept.get(other) == true }
    invariant every done in scene.clear[..at] {
      if coverage.is_shown(scenes, @kept, Look { season: scene.season, cell: done }) {
        any other in all {
          coverage.shows(scenes[other], Look { season: scene.season, cell: done })
        }
      }
    }

    if @viewers.of(Look { season: scene.season, cell }).first() is some(viewer) { all.add(viewer) }
  }

  all.add_all(closer)
  all.add_all(nearer)
  all.keys().sorted()
}

fn Survivors.verdict(self, scenes: [Scene], outlook: Outlook, index: Size) -> Verdict {
  proved require @describes(scenes), outlook.describes(scenes)
  claim (result is :keep(_)) == @kept[index] and result is not :spare
  claim if result is :keep(reasons) | :wait(reasons) | :hold(reasons) {
    reasons.are_exact(scenes, @listed, @kept, index)
      and waiting.are_exact(reasons.needs, scenes, scenes[index], outlook.unknowns)
  }

  claim (result is :wait(_) | :hold(_))
    == (not @kept[index]
      and (is_needed(scenes, @listed, @kept, index)
        or outlook.unknowns.may_need(scenes, scenes[index])))
  claim if result is :wait(_) | :hold(_) { (result is :wait(_)) == scenes[index].is_complete }
  claim if result is :remove(stand_ins) {
    (every other in stand_ins {
      @kept.get(other) == true
        or (other < scenes.size
          and scenes[other].is_complete
          and outlook.unknowns.may_need(scenes, scenes[other]))
    })
      and waiting.has_nearer_views(stand_ins, scenes, scenes[index], outlook.unknowns)
      and can_replace(stand_ins, scenes[index], scenes, @kept, @listed)
  }

  scene = scenes[index]
  standing = @weigh_clearings(scenes, index)
  prospects = outlook.prospects(scenes, index)
  spec nearer = prospects.nearer.keys()
  reasons = Reasons {
    sole_cells: @viewers.sole_cells(scene, index, @kept),
    clearings: standing.clearings,
    needs: prospects.needs,
  }

  // If there are any reasons, the first of them shows that the scene is needed.
  prove if reasons.sole_cells.first() is some(cell) {
    coverage.is_sole_view(scenes, @kept, index, cell)
  }

  prove if reasons.clearings.first() is some(clearing) {
    @listed.has(clearing) and is_bracket(scenes, @kept, index, clearing)
  }

  if @kept[index] { return :keep(reasons) }
  if not reasons.is_empty() {
    return if scene.is_complete { :wait(reasons) } else { :hold(reasons) }
  }

  stand_ins = @stand_ins(scenes, scene, standing.closer, prospects.nearer)
  proof waiting.more_stand_ins(nearer, stand_ins, scenes, scene, outlook.unknowns)
  :remove(stand_ins)
}

fn pin(scenes: [Scene], bracketing: [List<Size>]) -> List<Bool> {
  claim result.size == scenes.size
  claim every index in 0..scenes.size {
    result[index] == any views in bracketing { views.has(index) }
  }

  var pinned = List.filled(scenes.size, false)
  for views in bracketing {
    for index in views { pinned[index] = true }
  }

  pinned
}

// Whether a clearing may yet be reported, or is what a range may turn out to be.
spec fn is_possible(clearing: Clearing, unknowns: Unknowns) -> Bool {
  (unknowns.listed_through is some(day) and clearing.date > day) or any range in unknowns.ranges {
    range.cell == clearing.cell and range.days.first <= clearing.date <= range.days.last
  }
}

proof fn possible_views_may_be_needed(scenes: [Scene], unknowns: Unknowns, clearing: Clearing) {
  require is_possible(clearing, unknowns)
  claim every scene in scenes {
    if brackets.is_nearest_view(scenes, scene, clearing) { unknowns.may_need(scenes, scene) }
  }

  event: Event = match unknowns.ranges.first_where(
    range => range.cell == clearing.cell and range.days.first <= clearing.date <= range.days.last
  ) {
    some(range) => :range(range.name, range.days)
    none => :unlisted(unknowns.listed_through else clearing.date)
  }

  prove every scene in scenes {
    if brackets.is_nearest_view(scenes, scene, clearing) {
      event.may_need(scenes, scene, clearing.cell)
    }
  } by {
    // The clearing's day is one of those that the lemma speaks of.
    waiting.may_need_matches_every_day(event, scenes, scene, clearing.cell)
  }
}

pub fn plan(scenes: [Scene], clearings: [Clearing], unknowns: Unknowns = Unknowns {}) -> Plan {
  claim result.verdicts.size == scenes.size

  // A cell that had a clear view in a season still has one afterward.
  claim every scene in scenes {
    every cell in scene.clear {
      if scene.is_complete {
        any index, survivor in scenes {
          result.verdicts[index] is :keep(_)
            and survivor.is_complete
            and survivor.season == scene.season
            and survivor.clear.has(cell)
        }
      }
    }
  }

  // The last clear view before a clearing and the first one after it always stay.
  claim every clearing in clearings {
    every index, scene in scenes {
      if brackets.is_nearest_view(scenes, scene, clearing) { result.verdicts[index] is :keep(_) }
    }
  }

  // A clearing that's given one of the possible days later on still has all of its views.
  claim every clearing: Clearing {
    if is_possible(clearing, unknowns) {
      every index, scene in scenes {
        if brackets.is_nearest_view(scenes, scene, clearing) {
          result.verdicts[index] is :keep(_) | :wait(_)
        }
      }
    }
  }

  // A scene with missing files is never one of the survivors.
  claim every index, scene in scenes {
    if result.verdicts[index] is :keep(_) | :wait(_) { scene.is_complete }
  }

  // Every kept scene is necessary. Any other complete one waits if it may be needed, or is removed.
  claim every index, verdict in result.verdicts {
    if verdict is :keep(_) { is_needed(scenes, clearings, result.kept(), index) }
  }

  claim every index, scene in scenes {
    if scene.is_complete and result.verdicts[index] is not :keep(_) {
      (result.verdicts[index] is :wait(_)) == unknowns.may_need(scenes, scene)
    }
  }

  claim every index, scene in scenes {
    if result.verdicts[index] is :hold(_) { not scene.is_complete }
  }

  // Only a quota makes a scene spare.
  claim every verdict in result.verdicts { verdict is not :spare }

  // The reasons that a scene stays are exactly what depends on it, or may.
  claim every index, verdict in result.verdicts {
    if verdict is :keep(reasons) | :wait(reasons) | :hold(reasons) {
      reasons.are_exact(scenes, clearings, result.kept(), index)
        and waiting.are_exact(reasons.needs, scenes, scenes[index], unknowns)
    }
  }

  // A scene that's removed has stand-ins, which all survive, and which show all that it did.
  claim every index, verdict in result.verdicts {
    if verdict is :remove(stand_ins) {
      (every other in stand_ins { result.verdicts.get(other) is some(:keep(_) | :wait(_)) })
        and can_replace(stand_ins, scenes[index], scenes, result.kept(), clearings)
    }
  }

  // They include the views that are nearest to the possible days in its place.
  claim every index, verdict in result.verdicts {
    if verdict is :remove(stand_ins) {
      not unknowns.may_need(scenes, scenes[index])
        and waiting.has_nearer_views(stand_ins, scenes, scenes[index], unknowns)
    }
  }

  // `removal.carry_out` accepts no other plan.
  claim result.is_safe_for(scenes) and result.lists_its_removals()

  // A scene with missing files is held just when repairing it would add to the kept scenes' views,
  // or it may then be needed.
  claim every index, scene in scenes {
    if not scene.is_complete {
      (result.verdicts[index] is :hold(_))
        == (is_needed(scenes, clearings, result.kept(), index) or unknowns.may_need(scenes, scene))
    }
  }

  bracketing = brackets.find(scenes, clearings)
  pinned = pin(scenes, bracketing)
  kept = coverage.thin(scenes, pinned, thrift.drop_order(scenes, pinned))
  survivors = Survivors.new(scenes, kept, clearings)
  outlook = Outlook.new(scenes, unknowns)
  verdicts = List.filled_by(scenes.size, index => survivors.verdict(scenes, outlook, index))
  prove every scene in scenes {
    every cell in scene.clear {
      if scene.is_complete {
        coverage.is_shown(scenes, survivors.kept, Look { season: scene.season, cell })
      }
    }
  }

  prove every index in 0..scenes.size {
    if survivors.kept[index] { is_needed(scenes, clearings, survivors.kept, index) }
  } by {
    cases pinned[index]
  }

  // A clearing's views are all kept, so they come between it and any complete scene that isn't.
  prove every views in bracketing {
    every index in 0..scenes.size {
      if views.has(index) { survivors.kept[index] }
    }
  }

  prove every index in 0..scenes.size {
    if scenes[index].is_complete and not survivors.kept[index] {
      every clearing in clearings { not is_bracket(scenes, survivors.kept, index, clearing) }
    }
  }

  prove every clearing: Clearing {
    if is_possible(clearing, unknowns) {
      every scene in scenes {
        if brackets.is_nearest_view(scenes, scene, clearing) { unknowns.may_need(scenes, scene) }
      }
    }
  } by {
    possible_views_may_be_needed(scenes, unknowns, clearing)
  }

  prove verdicts.map(verdict => verdict is :keep(_)) == survivors.kept
  Plan {
    removals: positions(scenes).filter(index => verdicts[index] is :remove(_)),
    verdicts,
    gaps: gaps.find(scenes, clearings, bracketing, unknowns.ranges, outlook),
  }
}
