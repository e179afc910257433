// A camp's closures, which a manager can add to and lift.
import locale
import ../../src/closures { Closure }
import ./layout { Field }
import ./words

pub view ClosuresPanel(camp_id: Text, closures: List<Closure>, is_manager: Bool) {
  <section class="card stack">
    <h2>"Closures"</h2>
    if closures.is_empty() { <p class="muted">"It's open every night."</p> }
    <ul class="list closures">
      for closure in closures {
        <li>
          <div>{closure.reason} <small>{words.date_range(closure.first, closure.last)}</small></div>
          if is_manager {
            <button
              aria-label="Reopen from {locale.date(closure.first)}"
              on.click={await Server.closures.reopen(camp_id, closure.id)}
            >
              "Reopen"
            </button>
          }
        </li>
      }
    </ul>
    if is_manager { <CloseForm camp_id={camp_id}/> }
  </section>
}

view CloseForm(camp_id: Text) {
  <form
    key={camp_id}
    on.submit={
      await Server.closures.close(camp_id, form)
      form.reset()
    }
  >
    <div class="field-pair">
      <Field label="First night" name="first" type="date" required/>
      <Field label="Last night" name="last" type="date" required/>
    </div>
    <Field label="Reason" name="reason" placeholder="Fire, high water, restoration…" required/>
    <small class="muted">
      "A trip that already has one of these nights keeps it, and shows a warning."
    </small>
    <button>"Close the camp"</button>
  </form>
}
