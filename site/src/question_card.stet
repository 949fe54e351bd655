// A phrase with a gap to fill.
import ../../share/phrases { Part }
import ../../src/practice { Question, Slip }

pub view QuestionCard(question: Question) {
  <h2>
    match question.swapped {
      none => "Complete the phrase"
      some(:word) => "Not quite. Try the same trigger with another word."
      some(:trigger) => "Not quite. Try the same word after another trigger."
    }
  </h2>
  <EarlierSlips slips={question.slips}/>
  <div class="halves">
    <Half part={question.trigger} side="trigger" is_new={question.swapped == :trigger}/>
    <span class="muted">"+"</span>
    <Half part={question.word} side="word" is_new={question.swapped == :word}/>
  </div>
  <form data-never-store="" on.submit={await Server.practice.answer(question.turn, form)}>
    <div class="gap">
      <span lang="cy">{question.lead}</span>
      <input
        name="typed"
        aria-label="Your answer"
        lang="cy"
        required
        autofocus
        autocomplete="off"
        autocapitalize="off"
        autocorrect="off"
        spellcheck="false"
      />
    </div>
    <div class="row">
      <button class="primary">"Check"</button>
      <button
        type="button"
        on.click={await Server.practice.answer(question.turn, question.word.text)}
      >
        "No change"
      </button>
      <button
        type="button"
        class="ghost"
        on.click={await Server.practice.answer(question.turn, "")}
      >
        "I don't know"
      </button>
    </div>
  </form>
  if question.swapped is not none {
    <small class="muted">"You'll see the right answers when this round is over."</small>
  }
}

pub view EarlierSlips(slips: [Slip]) {
  for i, slip in slips key i {
    <p class="earlier muted">
      "For {slip.lead} + {slip.word}, "
      if slip.typed.is_empty() {
        "you didn't know."
      } else {
        "you wrote " <s lang="cy">{slip.typed}</s> "."
      }
    </p>
  }
}

view Half(part: Part, side: Literal, is_new: Bool) {
  <div class="half of-{side}" class.swapped={is_new}>
    <small>
      if is_new { "new {side}" } else { "{side}" }
    </small>
    <b lang="cy">{part.text}</b>
    <span>{part.meaning}</span>
  </div>
}
