// A volunteer's weak types, triggers and letters.
import router
import ../../share/topics { Topic, answers_to_clear }
import ../../src/practice
import ../../src/weak_list { TypeEntry, WeakList }
import ../../src/weak_spots { WeakSpot }

// What she has chosen to practise, until she goes back to a mix or reloads the page.
pub var focus: Topic? = none

pub view TopicChip(topic: Topic) {
  <span class="topic {color_of(topic)}">{topic.label()}</span>
}

table color_of(topic: Topic) -> Literal {
  :trigger(_)  => "of-trigger"
  :letter(_)   => "of-letter"
  :mutation(_) => "of-mutation"
}

// Any more would push a grid out of sight.
pub const entries_above_grid = 4

pub view ShowAll(entries: Int, edit shows_all: Bool) {
  if entries > entries_above_grid {
    <button class="link show-all" aria-expanded={@shows_all} on.click={@shows_all = not @shows_all}>
      if @shows_all { "Show fewer" } else { "Show all" }
    </button>
  }
}

pub view WeakSpotList(list: WeakList, is_mine: Bool, is_above_grid: Bool = false) {
  var shows_all = not is_above_grid
  live entries = list.types.size + list.alone.size

  if @entries == 0 {
    <p class="muted">
      "None at the moment. A trigger or a letter is listed here when a slip is traced to it."
    </p>
  }
  <ul class="spots">
    for entry in list.types key entry.weak.mutation { <TypeItem entry={entry} is_mine={is_mine}/> }
    for i, spot in list.alone key spot.topic {
      // There are only four types, so they always fit.
      if not @shows_all and list.types.size + i >= entries_above_grid { continue }
      <li>
        <div><TopicChip topic={spot.topic}/> <small>{summary(spot)}</small></div>
        if is_mine { <PractiseButton topic={spot.topic} class="small"/> }
      </li>
    }
  </ul>
  if is_above_grid {
    <ShowAll entries={@entries} shows_all={edit @shows_all}/>
  }
}

view TypeItem(entry: TypeEntry, is_mine: Bool) {
  live topic = Topic.mutation(entry.weak.mutation)

  <li class="whole-type">
    <div>
      <TopicChip topic={@topic}/>
      <small>"{answers_to_clear - entry.weak.right_since} right to clear"</small>
    </div>
    if is_mine { <PractiseButton topic={@topic} class="small"/> }
    if not entry.inside.is_empty() {
      <p class="topics inside">
        <small>"Includes"</small>
        for spot in entry.inside key spot.topic {
          if is_mine {
            <button
              class="plain"
              aria-label="Practise {spot.topic.label()}"
              data-tip="{summary(spot)}. Press to practise it."
              on.click={await practise(spot.topic)}
            >
              <TopicChip topic={spot.topic}/>
            </button>
          } else {
            <span tabindex="0" data-tip={summary(spot)}><TopicChip topic={spot.topic}/></span>
          }
        }
      </p>
    }
  </li>
}

fn summary(spot: WeakSpot) -> Text {
  "{spot.slips.with_noun("slip", "slips")} · {answers_to_clear - spot.right_since} right to clear"
}

// Whether they're inside a type or by themselves.
pub fn triggers_and_letters(list: WeakList) -> List<Topic> {
  (list.types.flat_map(entry => entry.inside) + list.alone).map(spot => spot.topic)
}

pub view PractiseButton(topic: Topic, ...button) {
  <button aria-label="Practise {topic.label()}" on.click={await practise(topic)} ...>
    "Practise"
  </button>
}

fn practise(topic: Topic) {
  await Server.practice.start(topic)
  @focus = topic
  router.push("/")
}

pub view FocusBanner() {
  if @focus is some(topic) {
    <p class="row focus">
      "Practising only" <TopicChip topic={topic}/>
      <button class="link" on.click={@focus = none}>"Back to a mix"</button>
    </p>
  }
}
