// A trip's private notes.
import editing { Draft }
import form_state
import router
import widgets/toasts
import ../../src/notes { NotesText }

pub view NotesPanel(trip_id: Text, text: NotesText) {
  var draft = Draft.of(text)

  // Other typing comes back after a reload, but this isn't stored.
  task protect_unsaved_notes {
    run while form_state.is_dirty("notes")

    await router.ask_before_leaving("Leave without saving the notes?")
  }

  // Guests' medical details shouldn't linger on a computer that the whole boathouse uses.
  <form
    id="notes"
    class="card"
    data-never-store=""
    edits={edit @draft}
    key={trip_id}
    on.submit={
      await Server.notes.save(trip_id, form)
      toasts.show("The notes are saved.", kind: :success)
    }
  >
    <hgroup>
      <h2>"Private notes"</h2>
      <p>"Only this trip's leader and the managers can read these."</p>
    </hgroup>
    <textarea
      class="screen-only"
      aria-label="Notes"
      placeholder="Guests, allergies, emergency contacts, the shuttle…"
      style.min-height="12rem"
      value={edit @draft}
    ></textarea>

    // A browser slices through a field's lines where a sheet of paper ends, and can lose one.
    <p class="printed">{@draft.text()}</p>
    <button class="screen-only">"Save notes"</button>
  </form>
}
