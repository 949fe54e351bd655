// A volunteer's weak triggers and letters.
import router
import ../../share/topics { Topic, answers_to_clear }
import ../../src/practice
import ../../src/weak_spots { WeakSpot }

// What she has chosen to practise, until she goes back to a mix or reloads the page.
pub var focus: Topic? = none

pub view TopicChip(topic: Topic) {
  <span class="topic" class.of-trigger={topic is :trigger(_)} class.of-letter={topic is :letter(_)}>
    {topic.label()}
  </span>
}

pub view WeakSpotList(spots: [WeakSpot], is_mine: Bool) {
  if spots.is_empty() {
    <p class="muted">
      "None at the moment. A trigger or a letter is listed here when a slip is traced to it."
    </p>
  }
  <ul class="spots">
    for spot in spots key spot.topic {
      <li>
        <div>
          <TopicChip topic={spot.topic}/>
          <small>
            "{spot.slips.with_noun("slip", "slips")} · {answers_to_clear - spot.right_since} right to clear"
          </small>
        </div>
        if is_mine { <PractiseButton topic={spot.topic} class="small"/> }
      </li>
    }
  </ul>
}

pub view PractiseButton(topic: Topic, ...button) {
  <button
    aria-label="Practise {topic.label()}"
    on.click={
      await Server.practice.start(topic)
      @focus = topic
      router.push("/")
    }
    ...
  >
    "Practise"
  </button>
}

pub view FocusBanner() {
  if @focus is some(topic) {
    <p class="row focus">
      "Practising only" <TopicChip topic={topic}/>
      <button class="link" on.click={@focus = none}>"Back to a mix"</button>
    </p>
  }
}
