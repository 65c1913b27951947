// Cracks that don't follow any of the numbered joints.
import icons { Icon }
import unicode
import ../rules/survey { Note }
import ../state/notebook
import ../state/progress

pub view OtherCracks() {
  var problem = ""

  fn add() {
    words = unicode.trim(notebook.draft)
    note = Note.of(words) else {
      @problem = if words.is_empty() {
        "Say where the crack is."
      } else {
        "That's too long. Say it in a sentence or two."
      }

      return
    }

    progress.add_other_crack(note)
    notebook.set_draft("")
    @problem = ""
  }

  <section class="other-cracks">
    <h3><label for="other-crack">"A crack somewhere else?"</label></h3>
    <form on.submit={add()}>
      <input
        id="other-crack"
        placeholder="Such as: straight through the left capital"
        autocomplete="off"
        value={notebook.draft}
        on.input={notebook.set_draft(value)}
      />
      <button>"Add crack"</button>
    </form>
    if @problem != "" { <p class="danger" role="alert">{@problem}</p> }
    <ul tabindex="-1">
      // Every row is drawn anew when one goes, so the focus can't pass to another's Remove.
      for i, note in notebook.survey.other_cracks key (i, notebook.survey.other_cracks.size) {
        <li>
          <span>{note}</span>
          <button
            class="ghost icon small"
            aria-label="Remove {note}"
            on.click={if event.click_count <= 1 { progress.remove_other_crack(note) }}
          >
            <Icon name={icons.x}/>
          </button>
        </li>
      }
    </ul>
  </section>
}
