// The editors' view of everyone's progress.
import fields
import extra/data_table
import widgets/relative_time { RelativeTime }
import ../../share/periods { Period }
import ../../src/team { SharedWeakSpot, Volunteer }
import ./layout { Heading, Shell }
import ./report_view { ReportView }
import ./weak_spot_list { ShowAll, TopicChip, entries_above_grid }

view TeamScreen(edit period: Period = :all_time) at "/team" in Shell {
  live overview = await Server.team.overview(@period)

  <Heading title="Team" about="Choose a name to see that person's grid.">
    <a class="button" href="/people">"Invite someone"</a>
  </Heading>
  <VolunteerTable volunteers={@overview.volunteers}/>
  if not @overview.shared.is_empty() { <SharedWeakSpots spots={@overview.shared}/> }
  <section>
    <h2>"Everyone's answers together"</h2>
    <ReportView
      report={@overview.report}
      whose={:team}
      weak={@overview.tinted}
      period={edit @period}
    />
  </section>
}

data Line { id: Text, name: Text, asked: Int, percent: Int?, last_practised: Moment? }

Line is fields.Fields

fn Line.new(person: Volunteer) -> Line {
  Line {
    id: person.id,
    name: person.name,
    asked: person.score.asked,
    percent: person.score.percent(),
    last_practised: person.last_practised,
  }
}

view VolunteerTable(volunteers: [Volunteer]) {
  live lines = volunteers.map(person => Line(person))
  live columns = [
    data_table.column("name", "Name"),
    data_table.column("weak", "Weak spots", cell_class: "wrap", has_data: false),
    data_table.column("asked", "Answered"),
    data_table.column("percent", "Right"),
    data_table.column("last_practised", "Last practised"),
  ]
  live table = data_table.table(@lines, line => line.id, @columns, default_sort: "name")

  <data_table.Table table={@table} label="Volunteers" class="volunteers">
    view cell(line, field) {
      match field {
        "name" => <a class="row-link" href="/team/{line.id}">{line.name}</a>
        "weak" => <div class="topics">
          for topic in volunteers.first_where(it => it.id == line.id)?.weak else [] key topic {
            <TopicChip topic={topic}/>
          }
        </div>
        "percent" => if line.percent is some(percent) { "{percent}%" }
        "last_practised" => if line.last_practised is some(at) {
          <RelativeTime at={at} is_past={true}/>
        } else {
          "Not yet"
        }
        else => "{@table.cell_text(line, field)}"
      }
    }
  </data_table.Table>
  if volunteers.size > 25 { <data_table.Footer table={@table}/> }
}

view SharedWeakSpots(spots: [SharedWeakSpot]) {
  var shows_all = false

  <section>
    <h2>"Worth going over together"</h2>
    <ul class="spots">
      for i, spot in spots key spot.topic {
        if not @shows_all and i >= entries_above_grid { continue }
        <li>
          <div><TopicChip topic={spot.topic}/> <small>{spot.names.sorted().join(", ")}</small></div>
        </li>
      }
    </ul>
    <ShowAll entries={spots.size} shows_all={edit @shows_all}/>
  </section>
}
