// One person's grid, and the answers behind the square that she has pressed.
import widgets/relative_time { RelativeTime }
import ../../share/periods { Period }
import ../../share/topics { Topic }
import ../../src/grid { Grid, Square }
import ../../src/squares { Entry }
import ./grid_table { GridTable, column_label, square_id }
import ./review { ExplainedMark, MarkLine }

// With no `volunteer_id`, the grid is her own.
pub view PersonalGrid(grid: Grid, weak: [Topic], volunteer_id: Text?, period: Period) {
  var opened: Square? = none

  fn open(square: Square) {
    @opened = square
    Window.focus("square-heading")
    Window.scroll_into_view("square-list")
  }

  fn close(square: Square) {
    @opened = none
    if square_id(grid, square) is some(id) { Window.focus(id) }
  }

  <GridTable grid={grid} weak={weak} can_open={true} opened={@opened} on.open={open(value)}/>
  if @opened is some(square) {
    <SquareAnswers
      key={square}
      volunteer_id={volunteer_id}
      square={square}
      period={period}
      on.close={close(square)}
      on.empty={@opened = none}
    />
  }
}

view SquareAnswers(volunteer_id: Text?, square: Square, period: Period, on.close, on.empty) {
  live found = Server.squares.answers(volunteer_id, square, period)

  // It grows when its answers come. A new period doesn't scroll, since she's then at the tabs.
  task come_into_view {
    await until @found is not none
    Window.scroll_into_view("square-list")
  }

  task close_if_empty {
    run while @found?.score.asked == 0

    on.empty()
  }

  <div
    id="square-list"
    class="card"
    role="region"
    aria-labelledby="square-heading"
    on.keydown.escape={on.close()}
  >
    <header>
      <h3 id="square-heading" tabindex="-1">
        "{square.trigger.label()} · {column_label(square)} "
        if @found is some(list) and list.score.level() is some(level) {
          <span class="score {level.name}">"{list.score.right}/{list.score.asked}"</span>
        }
      </h3>
      <button on.click={on.close()}>"Close"</button>
    </header>
    if @found is some(list) {
      if list.latest.size < list.score.asked {
        <p class="muted">"Latest {list.latest.size} of {list.score.asked.with_commas()}"</p>
      }
      <ol class="marks">
        for i, entry in list.latest key i { <EntryLine entry={entry}/> }
      </ol>
    } else if @found.failure is some(failure) {
      <p class="alert danger" role="alert">{failure.message}</p>
    }
  </div>
}

view EntryLine(entry: Entry) {
  match entry {
    :explained(mark, mistake) => <ExplainedMark mark={mark} mistake={mistake}>
      <small><RelativeTime at={mark.at} is_past={true}/></small>
    </ExplainedMark>
    :held_back(slip, at) => <MarkLine typed={slip.typed} is_right={false}>
      <span class="welsh" lang="cy">"{slip.lead} + {slip.word}"</span>
      <small>"The right answer will be shown when this round is over."</small>
      <small><RelativeTime at={at} is_past={true}/></small>
    </MarkLine>
  }
}
