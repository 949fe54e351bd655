// The fields of a trigger's form.
import editing { Draft }
import icons { Icon }
import widgets/menus
import ../../share/alphabet { Letter }
import ../../share/course { Kind, LetterChange, Trigger }
import ../../share/patterns { Pattern }
import ./layout { Field }

pub view TriggerFields(edit trigger: Draft<Trigger>) {
  live unused =
    Letter.all.filter(letter => not @trigger.changes.any(change => change.from.value() == letter))

  <div class="fields">
    <Field label="Welsh" lang="cy" autocapitalize="off" value={edit @trigger.text} required/>
    <Field label="English" value={edit @trigger.meaning} required/>
  </div>
  <fieldset>
    <legend>"It goes before"</legend>
    <div class="row kinds">
      for kind in Kind.all {
        <label>
          <input type="checkbox" value={kind.name} checked={edit @trigger.kinds}/>"{kind.label}s"
        </label>
      }
    </div>
  </fieldset>
  <fieldset>
    <legend>"Letter changes"</legend>
    <div class="row">
      <menus.Menu>
        view label() { "Start from a pattern" <Icon name={icons.chevron_down}/> }
        for pattern in Pattern.all {
          <menus.MenuItem on.click={@trigger.changes.set(pattern.changes())}>
            {pattern.label}
          </menus.MenuItem>
        }
      </menus.Menu>
      <menus.Menu>
        view label() { <Icon name={icons.plus}/> "Add a letter" }
        for from in @unused {
          <menus.MenuItem on.click={@trigger.changes.push(Draft.of(LetterChange { from, to: "" }))}>
            {from.name}
          </menus.MenuItem>
        }
      </menus.Menu>
    </div>
    if not @trigger.changes.is_empty() {
      <div class="form-line muted" aria-hidden="true">
        <small>"Letter"</small>
        <small>"Becomes"</small>
        <small>"Trigger becomes (as yn → yng)"</small>
      </div>
    }
    for i, change in @trigger.changes {
      <ChangeFields change={edit @trigger.changes[i]} on.remove={_ = @trigger.changes.remove(i)}/>
    }
  </fieldset>
}

view ChangeFields(edit change: Draft<LetterChange>, on.remove) {
  live letter = @change.from.text()

  <div class="form-line">
    <span class="welsh" lang="cy">"{@letter} →"</span>
    <div>
      <input
        aria-label="{@letter} becomes"
        placeholder="dropped"
        autocapitalize="off"
        value={edit @change.to}
      />
    </div>
    <div>
      <input
        aria-label="Trigger before {@letter}"
        placeholder="unchanged"
        autocapitalize="off"
        value={edit @change.lead}
      />
    </div>
    <button type="button" class="icon ghost" aria-label="Remove {@letter}" on.click={on.remove()}>
      <Icon name={icons.x}/>
    </button>
  </div>
}
