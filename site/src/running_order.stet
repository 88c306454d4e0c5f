// The outline of races, starts, fleets and laps.
import icons { Icon }
import extra/tree_view
import extra/viewers/trees
import ./desk/desk
import ./desk/selection
import ./lines { Line, branches_within }
import ./meeting_sentences { near_miss_text, warning_text }
import ./rules/clock { time_text }
import ./rules/fleets { Fleet }

fn item_of(line: Line) -> trees.Item {
  trees.Item { id: line.branch.id(), label: line.title, starts_open: line.fleet is none }
}

pub view RunningOrder() {
  live by_id = Map.of(desk.lines, line => (line.branch.id(), line))
  live outline = trees.from_records(desk.lines, item_of, line => line.parent?.id())
  live tree = tree_view.tree(
    @outline,
    selected: selection.branch?.id(),
    selects_branches: true,
    on.select: selection.select(@by_id.get(value)?.branch),
  )

  live position = if selection.branch is some(branch) {
    trees.find(@outline, branch.id())
  } else {
    none
  }

  // A branch that's moved stays in sight.
  task follow_selection {
    restart on @position

    at = @position else return
    await next_draw()
    @tree.go_to(at)
    Window.scroll_into_view(@tree.row_id(at))
  }

  <tree_view.Rows tree={@tree} label="Running order" class="outline">
    view row(it) {
      line = @by_id.get(it.id) else return
      <tree_view.TreeRow
        tree={@tree}
        row={it}
        class="branch depth-{it.depth}"
        class.carried={desk.carried.has(line.branch)}
      >
        <BranchLine line={line} is_closed={it.is_open == false}/>
      </tree_view.TreeRow>
    }
  </tree_view.Rows>
}

view BranchLine(line: Line, is_closed: Bool) {
  // A closed branch shows the sentences of all that it hides.
  live speaks_for = if is_closed { branches_within(line.branch, desk.lines) } else { [line.branch] }

  <div class="line" data-branch={line.branch.id()}>
    <span class="name">
      if line.fleet is some(fleet) { <Flag fleet={fleet}/> }
      <b>{line.title}</b>
      if line.is_gone {
        " " <span class="gone"><Icon name={icons.lock}/>"Gone"</span>
      }
      if line.outcome is some(:finished(_)) { " " <span class="ended">"Finished"</span> }
      if line.outcome is some(:abandoned(_)) {
        " " <span class="ended abandoned">"Abandoned"</span>
      }
      if not line.note.is_empty() { " " <small>{line.note}</small> }
    </span>
    if line.span is some((from, until)) {
      <span class="times"><b>{time_text(from)}</b>" – {time_text(until)}"</span>
    }
    for at, warning in desk.warnings key at {
      if @speaks_for.has(:fleet(warning.first.arriving.entry)) {
        <p class="meeting">{warning_text(warning)}</p>
      }
    }
    for at, miss in desk.near_misses key at {
      if @speaks_for.has(:fleet(miss.arriving.entry)) {
        <p class="near-miss">{near_miss_text(miss)}</p>
      }
    }
  </div>
}

pub view Flag(fleet: Fleet) {
  <span class="flag {fleet.name}" aria-hidden="true"></span>
}
