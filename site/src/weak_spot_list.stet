// A volunteer's weak types, triggers and letters.
import router
import ../../share/topics { Topic, answers_to_clear }
import ../../src/practice
import ../../src/weak_list { TypeEntry, WeakList }
import ../../src/weak_spots { WeakSpot }

// What she has chosen to practise, until she goes back to a mix or reloads the page.
pub var focus: Topic? = none

pub view TopicChip(topic: Topic) {
  <span class="topic {color_of(topic)}">{topic.label()}</span>
}

table color_of(topic: Topic) -> Literal {
  :trigger(_) => "of-trigger"
  :letter(_) => "of-letter"
  :mutation(_) => "of-mutation"
}

pub view WeakSpotList(list: WeakList, is_mine: Bool) {
  if list.types.is_empty() and list.alone.is_empty() {
    <p class="muted">
      "None at the moment. A trigger or a letter is listed here when a slip is traced to it."
    </p>
  }
  <ul class="spots">
    for entry in list.types key entry.weak.mutation { <TypeItem entry={entry} is_mine={is_mine}/> }
    for spot in list.alone key spot.topic {
      <li>
        <div><TopicChip topic={spot.topic}/> <small>{summary(spot)}</small></div>
        if is_mine { <PractiseButton topic={spot.topic} class="small"/> }
      </li>
    }
  </ul>
}

view TypeItem(entry: TypeEntry, is_mine: Bool) {
  live topic = Topic.mutation(entry.weak.mutation)

  <li class="whole-type">
    <div>
      <TopicChip topic={@topic}/>
      <small>"{answers_to_clear - entry.weak.right_since} right to clear"</small>
    </div>
    if is_mine { <PractiseButton topic={@topic} class="small"/> }
    if not entry.inside.is_empty() {
      <p class="topics inside">
        <small>"Includes"</small>
        for spot in entry.inside key spot.topic {
          if is_mine {
            <button
              class="plain"
              aria-label="Practise {spot.topic.label()}"
              data-tip="{summary(spot)}. Press to practise it."
              on.click={await practise(spot.topic)}
            >
              <TopicChip topic={spot.topic}/>
            </button>
          } else {
            <span tabindex="0" data-tip={summary(spot)}><TopicChip topic={spot.topic}/></span>
          }
        }
      </p>
    }
  </li>
}

fn summary(spot: WeakSpot) -> Text {
  "{spot.slips.with_noun("slip", "slips")} · {answers_to_clear - spot.right_since} right to clear"
}

// Whether they're inside a type or by themselves.
pub fn triggers_and_letters(list: WeakList) -> List<Topic> {
  (list.types.flat_map(entry => entry.inside) + list.alone).map(spot => spot.topic)
}

pub view PractiseButton(topic: Topic, ...button) {
  <button aria-label="Practise {topic.label()}" on.click={await practise(topic)} ...>"Practise"</button>
}

fn practise(topic: Topic) {
  await Server.practice.start(topic)
  @focus = topic
  router.push("/")
}

pub view FocusBanner() {
  if @focus is some(topic) {
    <p class="row focus">
      "Practising only" <TopicChip topic={topic}/>
      <button class="link" on.click={@focus = none}>"Back to a mix"</button>
    </p>
  }
}
