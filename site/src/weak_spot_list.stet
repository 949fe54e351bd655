// A volunteer's weak types, triggers and letters.
import router
import ../../share/topics { Topic, answers_to_clear }
import ../../src/practice
import ../../src/weak_list { WeakList }

// What she has chosen to practise, until she goes back to a mix or reloads the page.
pub var focus: Topic? = none

pub view TopicChip(topic: Topic) {
  <span class="topic {color_of(topic)}">{topic.label()}</span>
}

table color_of(topic: Topic) -> Literal {
  :trigger(_) => "of-trigger"
  :letter(_) => "of-letter"
  :mutation(_) => "of-mutation"
}

pub view WeakSpotList(list: WeakList, is_mine: Bool) {
  if list.types.is_empty() and list.alone.is_empty() {
    <p class="muted">
      "None at the moment. A trigger or a letter is listed here when a slip is traced to it."
    </p>
  }
  <ul class="spots">
    for weak in list.types key weak.mutation {
      <li>
        <div>
          <TopicChip topic={:mutation(weak.mutation)}/>
          <small>"{answers_to_clear - weak.right_since} right to clear"</small>
        </div>
        if is_mine { <PractiseButton topic={:mutation(weak.mutation)} class="small"/> }
      </li>
    }
    for spot in list.alone key spot.topic {
      <li>
        <div>
          <TopicChip topic={spot.topic}/>
          <small>
            "{spot.slips.with_noun("slip", "slips")} · {answers_to_clear - spot.right_since} right to clear"
          </small>
        </div>
        if is_mine { <PractiseButton topic={spot.topic} class="small"/> }
      </li>
    }
  </ul>
}

pub view PractiseButton(topic: Topic, ...button) {
  <button
    aria-label="Practise {topic.label()}"
    on.click={
      await Server.practice.start(topic)
      @focus = topic
      router.push("/")
    }
    ...
  >
    "Practise"
  </button>
}

pub view FocusBanner() {
  if @focus is some(topic) {
    <p class="row focus">
      "Practising only" <TopicChip topic={topic}/>
      <button class="link" on.click={@focus = none}>"Back to a mix"</button>
    </p>
  }
}
