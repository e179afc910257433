// The dialogs in which a manager adds or edits a camp.
import editing { Draft }
import widgets/dialog
import ../../src/camps { Camp, ListedCamp }
import ./layout { Field }

pub view NewCampDialog(on.close) {
  var draft = Draft<Camp>.blank()

  <dialog.Dialog aria-label="New camp" on.close={on.close()}>
    <form
      edits={edit @draft}
      key={1}
      on.submit={
        _ = await Server.camps.add(form)
        form.reset()
        on.close()
      }
    >
      <h2>"New camp"</h2>
      <CampFields camp={edit @draft}/>
      <footer>
        <button type="button" on.click={on.close()}>"Cancel"</button>
        <button class="primary">"Add camp"</button>
      </footer>
    </form>
  </dialog.Dialog>
}

pub view EditCampDialog(listed: ListedCamp, on.close) {
  var draft = Draft.of(listed.camp)

  <dialog.Dialog aria-label="Edit camp" on.close={on.close()}>
    <form
      edits={edit @draft}
      key={listed.id}
      on.submit={
        await Server.camps.update(listed.id, form)
        on.close()
      }
    >
      <h2>"Edit camp"</h2>
      <CampFields camp={edit @draft}/>
      <footer>
        <button type="button" on.click={on.close()}>"Cancel"</button>
        <button class="primary">"Save"</button>
      </footer>
    </form>
  </dialog.Dialog>
}

view CampFields(edit camp: Draft<Camp>) {
  <Field label="Name" value={edit @camp.name} required autofocus/>
  <div class="field-pair">
    <Field label="River mile" value={edit @camp.mile} inputmode="decimal" required/>
    <Field label="People it holds" value={edit @camp.capacity} inputmode="numeric" required/>
  </div>
  <Field label="What it's like" value={edit @camp.remark} placeholder="Shade, landing, hikes…"/>
}
