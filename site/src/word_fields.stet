// The fields of a word's form.
import editing { Draft }
import icons { Icon }
import widgets/menus
import ../../share/course { Exception, Kind, Word }
import ../../src/triggers
import ./layout { Field }

pub view WordFields(edit word: Draft<Word>) {
  <div class="fields">
    <Field
      label="Welsh"
      id="welsh"
      lang="cy"
      autocapitalize="off"
      value={edit @word.text}
      required
    />
    <Field label="English" value={edit @word.meaning} required/>
    <div>
      <label>
        "Kind"
        <select value={edit @word.kind}>
          for kind in Kind.all { <option value={kind.name}>{kind.label}</option> }
        </select>
      </label>
    </div>
  </div>
  <ExceptionsFields word={edit @word}/>
}

view ExceptionsFields(edit word: Draft<Word>) {
  live loaded = Server.triggers.list()
  live all = @loaded else []
  live unused =
    @all.filter(listed => not @word.exceptions.any(it => it.trigger_id.text() == listed.id))

  <fieldset class="exceptions">
    <legend>"Exceptions"</legend>
    <label>
      <input type="checkbox" checked={edit @word.never_mutates}/>"This word never mutates"
    </label>
    if not @word.exceptions.is_empty() {
      <div class="form-line muted" aria-hidden="true">
        <small>"After"</small>
        <small>"Word becomes"</small>
        <small>"Trigger becomes"</small>
      </div>
    }
    for i, exception in @word.exceptions {
      <ExceptionFields
        exception={edit @word.exceptions[i]}
        trigger={
          @all.first_where(it => it.id == exception.trigger_id.text())?.trigger.label()
            else "a removed trigger"
        }
        on.remove={_ = @word.exceptions.remove(i)}
      />
    }
    <div class="row">
      <menus.Menu disabled={@unused.is_empty()}>
        view label() { <Icon name={icons.plus}/> "Add an exception" }
        for listed in @unused {
          <menus.MenuItem on.click={@word.exceptions.add().trigger_id.set(listed.id)}>
            "After {listed.trigger.label()}"
          </menus.MenuItem>
        }
      </menus.Menu>
    </div>
  </fieldset>
}

view ExceptionFields(edit exception: Draft<Exception>, trigger: Str, on.remove) {
  <div class="form-line">
    <span>{trigger}</span>
    <div>
      <input
        aria-label="Word after {trigger}"
        lang="cy"
        autocapitalize="off"
        value={edit @exception.form}
        required
      />
    </div>
    <div>
      <input
        aria-label="Spelling of {trigger}"
        placeholder="unchanged"
        autocapitalize="off"
        value={edit @exception.lead}
      />
    </div>
    <button
      type="button"
      class="icon ghost"
      aria-label="Remove the exception after {trigger}"
      on.click={on.remove()}
    >
      <Icon name={icons.x}/>
    </button>
  </div>
}
