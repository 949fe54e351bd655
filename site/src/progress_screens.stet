// One volunteer's weak spots, grid and latest slips.
import widgets/relative_time { RelativeTime }
import ../../share/periods { Period }
import ../../share/rounds
import ../../src/progress { Progress }
import ../../src/reviews { Review }
import ../../src/team
import ./layout { Heading, Shell }
import ./report_view { ReportView, Whose }
import ./review { MarkList }
import ./weak_spot_list { WeakSpotList, triggers_and_letters }

view MyGridScreen(edit period: Period = :all_time) at "/grid" in Shell {
  live mine = await Server.progress.mine(@period)

  <Heading title="My grid" about="Only you and the editors can see this."/>
  <ProgressView shown={@mine} period={edit @period} whose={:mine}/>
}

view VolunteerScreen(id: Text, edit period: Period = :all_time) at "/team/{id}" in Shell {
  live hers = await Server.team.volunteer(id, @period)

  <Heading title="{@hers.name}'s grid" about="Only {@hers.name} and the editors can see this."/>
  <ProgressView shown={@hers} period={edit @period} whose={:volunteer(id)}/>
}

view ProgressView(shown: Progress, edit period: Period, whose: Whose) {
  <section>
    <h2>"Weak spots"</h2>
    <WeakSpotList list={shown.weak_spots} is_mine={whose is :mine} is_above_grid={true}/>
  </section>
  <section>
    <h2>"Triggers and letters"</h2>
    <ReportView
      report={shown.report}
      whose={whose}
      weak={triggers_and_letters(shown.weak_spots)}
      period={edit @period}
    />
  </section>
  if not shown.latest_slips.is_empty() {
    <section>
      <h2>"Latest slips"</h2>
      <ul class="cards slips">
        for i, slip in shown.latest_slips key i { <SlipCard shown={slip}/> }
      </ul>
    </section>
  }
}

view SlipCard(shown: Review) {
  cause = rounds.cause(shown.marks) else return

  <li class="card of-{cause.name}" class.of-mutation={shown.weak_type is not none}>
    <h3>{review.headline(cause, shown)}</h3>
    <small class="muted"><RelativeTime at={shown.marks[0].at} is_past={true}/></small>
    <MarkList shown={shown}/>
  </li>
}
