// Explains a round once it's over.
import icons { Icon }
import ../../share/mutations
import ../../share/phrases { Phrase }
import ../../share/rounds { Cause, Mark }
import ../../src/marking { Mistake }
import ../../src/reviews { Review }
import ./welsh { PhraseText }

pub view Finding(shown: Review) {
  cause = rounds.cause(shown.marks) else return

  <div class="finding of-{cause.name}" class.of-mutation={shown.weak_type is not none}>
    <h2 id="headline">{headline(cause, shown)}</h2>
    if shown.weak_type is none {
      <p>{grounds_for(cause, shown.marks.any(mark => mark.is_right))}</p>
    } else {
      <p>
        "That's all you missed here, and you've been missing it after different triggers and on different letters."
      </p>
    }
  </div>
}

pub fn headline(cause: Cause, shown: Review) -> Text {
  if shown.weak_type is some(mutation) { return "It's the {mutation.label()}" }

  slip = rounds.suspect(shown.marks)
  trigger = "“{slip.trigger.text}” ({slip.trigger.meaning})"
  match cause {
    :trigger => "It's the trigger {trigger}"
    :letter => "It's the letter {slip.letter.name}"
    :both => "It's both {trigger} and the letter {slip.letter.name}"
    :exception => "“{slip.word.text}” is an exception"
    :unclear => "No clear cause this time"
  }
}

// The sentence under the headline, which says what in the round pointed at its cause.
table grounds_for(cause: Cause, ended_right: Bool) -> Str {
  :trigger   | true  => "You got the same word right after another trigger."
  :trigger   | false => "You slipped after it with two different letters."
  :letter    | true  => "You got the same trigger right with another first letter."
  :letter    | false => "You slipped on it after two different triggers."
  :both      | _     => "You slipped twice after that trigger, and twice on that letter."
  :exception | _     => "It doesn't follow the pattern here, so it's one to learn by heart."
  :unclear   | _     => "These phrases can't tell the trigger and the letter apart."
}

pub view MarkList(shown: Review) {
  <ol class="marks">
    for i, mark in shown.marks key i { <ExplainedMark mark={mark} mistake={shown.mistakes[i]}/> }
  </ol>
}

// Any children go under the explanation.
pub view ExplainedMark(mark: Mark, mistake: Mistake?, children: view()) {
  <MarkLine typed={mark.typed} is_right={mark.is_right}>
    <PhraseText phrase={mark.phrase}/>
    <small>{explanation(mark.phrase)}</small>
    if mistake is some(made) { <small class="mistake">{describe(made)}</small> }
    children()
  </MarkLine>
}

// How she answered, beside what she was asked.
pub view MarkLine(typed: Str, is_right: Bool, children: view()) {
  <li class.slip={not is_right}>
    <div>children()</div>
    <span class="given">
      if is_right {
        "Right"
      } else if typed.is_empty() {
        "No answer"
      } else {
        "Wrote " <s lang="cy">{typed}</s>
      }
    </span>
    <Icon name={if is_right { icons.check } else { icons.x }}/>
  </li>
}

fn explanation(phrase: Phrase) -> Text {
  mutation = mutations.type_of(phrase) else return reason(phrase)
  "{reason(phrase)} That's the {mutation.label()}."
}

fn reason(phrase: Phrase) -> Text {
  (after, letter) = ("After {phrase.trigger.label()}", phrase.letter.name)
  match phrase.basis {
    :changed("") => "{after}, {letter} drops."
    :changed(to) => "{after}, {letter} becomes {to}."
    :unchanged if phrase.letter.is_pair() => "{after}, the single letter {letter} doesn't change."
    :unchanged => "{after}, {letter} doesn't change."
    :exception => "{after}, {phrase.word.text} is an exception."
  }
}

fn describe(mistake: Mistake) -> Text {
  match mistake {
    :left_unchanged => "You left it unchanged."
    :used(mutation) => "You used the {mutation.label()}."
  }
}
