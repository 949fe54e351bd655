// The figures, the grid and the table of types for a period.
import widgets/tabs
import ../../share/periods { Period }
import ../../share/topics { Topic }
import ../../src/progress { Report }
import ./grid_table { GridTable }
import ./square_list { PersonalGrid }
import ./types_table { TypesTable }

pub type Whose = mine | volunteer(id: Text) | team

pub view ReportView(report: Report, whose: Whose, weak: [Topic], edit period: Period) {
  live total = report.grid.overall.total

  <tabs.Tabs
    id="period"
    aria-label="Period"
    items={Period.all}
    selected={@period}
    on.select={@period = value}
  >
    view label(choice) { {choice.label} }
  </tabs.Tabs>
  <tabs.Panel id="period" class="stack">
    if @total.percent() is some(percent) {
      <dl class="stats">
        <div><dt>"Phrases answered"</dt><dd>{@total.asked.with_commas()}</dd></div>
        <div><dt>"Right"</dt><dd>"{percent}%"</dd></div>
        <div><dt>"Slips from a trigger"</dt><dd>{report.trigger_slips.with_commas()}</dd></div>
        <div><dt>"Slips from a letter"</dt><dd>{report.letter_slips.with_commas()}</dd></div>
      </dl>
      if whose is :team {
        <GridTable grid={report.grid} weak={weak}/>
      } else {
        volunteer_id: Text? = if whose is :volunteer(id) { id } else { none }
        <PersonalGrid grid={report.grid} weak={weak} volunteer_id={volunteer_id} period={@period}/>
      }
      if not report.types.is_empty() { <TypesTable rows={report.types}/> }
    } else {
      <p class="empty">"No phrases were answered in this period."</p>
    }
  </tabs.Panel>
}
