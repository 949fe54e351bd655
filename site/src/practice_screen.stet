// The drill.
import ../../share/rounds
import ../../src/practice { Slip, Stage }
import ../../src/reviews { Review }
import ./empty_course { EmptyCourse }
import ./layout { Heading, Shell }
import ./question_card { EarlierSlips, QuestionCard }
import ./review { Finding, MarkList }
import ./weak_spot_list { FocusBanner, WeakSpotList }

view PracticeScreen() at "/" in Shell {
  live stage = await Server.practice.stage()
  live standing = await Server.practice.standing()

  <Heading title="Practise" about="Put the word after the trigger, and mutate it if it needs it.">
    <FocusBanner/>
  </Heading>
  <div class="with-aside">
    <Drill stage={@stage} run={@standing.run}/>
    <aside class="stack">
      <h2>"Your weak spots"</h2>
      <WeakSpotList list={@standing.weak_spots} is_mine={true}/>
    </aside>
  </div>
}

view Drill(stage: Stage, run: Int) {
  // If the card is too tall for the window, its headline comes first. Its button stays in view.
  task show_outcome {
    restart on stage

    if stage is :over(_) {
      Window.scroll_into_view("drill")
      Window.scroll_into_view("headline")
    }
  }

  <div id="drill" class="card drill" aria-live="polite">
    match stage {
      :no_phrases => <EmptyCourse message="There are no phrases to practise yet."/>
      :ready => <Introduction/>
      :asking(question) => <QuestionCard
        key={"{question.turn.round}.{question.turn.step}"}
        question={question}
      />
      :over(shown) => <Outcome shown={shown} run={run}/>
      :withdrawn(slips) => <Withdrawal slips={slips}/>
    }
    if stage is not (:no_phrases | :asking(_)) {
      <div class="go-on">
        <button
          id="next-phrase"
          class="primary"
          autofocus
          on.click={await Server.practice.start(weak_spot_list.focus)}
        >
          if stage is :ready { "Start practising" } else { "Next phrase" }
        </button>
      </div>
    }
  </div>
}

view Introduction() {
  <h2 class="verdict" lang="cy">"Barod?"</h2>
  <p class="muted">
    "If you slip, you'll get a phrase with just one half swapped. How you do on that shows whether the trigger or the first letter caught you out."
  </p>
}

view Outcome(shown: Review, run: Int) {
  if rounds.cause(shown.marks) is none {
    <h2 id="headline" class="verdict success" lang="cy">"Cywir!"</h2>
    if run > 1 { <p class="badge success run">"{run} in a row"</p> }
  } else {
    <Finding shown={shown}/>
  }
  <MarkList shown={shown}/>
}

view Withdrawal(slips: [Slip]) {
  <p class="alert">"The editor has just changed that phrase, so it won't be marked."</p>
  <EarlierSlips slips={slips}/>
  if not slips.is_empty() {
    <small class="muted">"Once you go on, the right answers will be under My grid."</small>
  }
}
