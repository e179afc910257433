// One camp, which a manager can edit or remove.
import calls
import router
import widgets/dialog
import ../../src/account
import ../../src/camps { ListedCamp }
import ./camp_forms { EditCampDialog }
import ./layout { Shell }
import ./words

view CampScreen(id: Text) at "/camps/{id}" in Shell {
  live listed = await Server.camps.one(id)
  live is_manager = await Server.account.is_staff()
  live camp = @listed.camp

  <title>{@camp.name}</title>
  <main class="flow">
    <header>
      <hgroup>
        <h1>{@camp.name}</h1>
        <p>"Mile {@camp.mile} · holds {words.people(@camp.capacity)}"</p>
        if not @camp.remark.is_blank() { <p>{@camp.remark}</p> }
      </hgroup>
      if @is_manager { <CampButtons listed={@listed} key={id}/> }
    </header>
  </main>
}

view CampButtons(listed: ListedCamp) {
  live decision = calls.deciding_on(listed)
  var is_editing = false

  <button on.click={@is_editing = true}>"Edit"</button>
  <button
    on.click={
      question = "Remove {listed.camp.name}?"
      if await dialog.confirm(question, accept: "Remove camp", is_destructive: true) {
        await Server.camps.remove(@decision.seen)
        router.push("/camps")
      }
    }
  >
    "Remove"
  </button>
  if @is_editing {
    <EditCampDialog listed={listed} key={listed.id} on.close={@is_editing = false}/>
  }
}
