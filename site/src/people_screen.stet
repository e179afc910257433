// The staff's list of accounts. For anyone else the query is refused, and they get the error page.
import ../../src/account
import ../../src/people { Invitation, Person }
import ../../src/roles { Role }
import ./layout { Field, Shell }

view PeopleScreen() at "/people" in Shell {
  live everyone = await Server.people.list()
  live is_admin = await Server.account.is_admin()
  var ended: List<Invitation> = []

  // A later change adds to what's shown, since that may not have been dealt with yet.
  fn show_ended(invitations: [Invitation]) {
    if invitations.is_empty() { return }
    @ended.extend(invitations)
    Window.scroll_into_view("ended-invitations")  // The list above it may be long.
  }

  <title>"People"</title>
  <main class="flow">
    <hgroup>
      <h1>"People"</h1>
      <p>"Leaders reserve trips. Managers also keep the camps, and can change anyone's trip."</p>
    </hgroup>
    <ul class="list">
      for person in @everyone {
        <PersonRow person={person} is_admin={@is_admin} on.end_invitations={show_ended(value)}/>
      }
    </ul>
    if not @ended.is_empty() {
      <EndedInvitations ended={@ended} on.dismiss={@ended.clear()}/>
    }
    <h2>"Invite someone"</h2>
    <form
      class="card"
      on.submit={
        await Server.people.invite(form)
        form.reset()
      }
    >
      <Field label="Their name" name="name" required autocomplete="off"/>
      <Field label="Their email" name="email" type="email" required autocomplete="off"/>
      <label>
        "Their role"
        <select name="role">
          for role in Role.all.filter(it => @is_admin or it is :leader) key role {
            <option value={role}>{role.name}</option>
          }
        </select>
      </label>
      if @is_admin {
        <p class="muted">"An admin can demote or disable any other admin, including you."</p>
      }
      <button class="primary">"Invite"</button>
    </form>
  </main>
}

view EndedInvitations(ended: [Invitation], on.dismiss) {
  <div id="ended-invitations" class="ended-invitations alert warning stack" role="alert">
    <p>"These invitations have ended. Send one again if that person should still join."</p>
    <ul>
      for at, invitation in ended key at {
        <li>"{invitation.name} ({invitation.email}), {invitation.role.name}"</li>
      }
    </ul>
    <div><button on.click={on.dismiss()}>"Dismiss"</button></div>
  </div>
}

view PersonRow(person: Person, is_admin: Bool, on.end_invitations: List<Invitation>) {
  <li tabindex="-1">
    <div>
      "{person.name} ({person.email})"
      <small>
        {person.role.name}
        if person.is_invited { ", invited" }
        if person.invited_by is some(sender) { " by {sender}" }
      </small>
    </div>
    if person.may_change {
      for role in Role.all.filter(it => is_admin and it != person.role) key role {
        <button
          aria-label="Make {person.email} {role.name}"
          on.click={
            ended = await Server.people.set_role(person.id, role)
            await on.end_invitations(ended)
          }
        >
          "Make {role.name}"
        </button>
      }
      verb = if person.is_disabled { "Enable" } else { "Disable" }
      <button
        aria-label="{verb} {person.email}"
        on.click={
          ended = await Server.people.set_disabled(person.id, not person.is_disabled)
          await on.end_invitations(ended)
        }
      >
        {verb}
      </button>
      if person.is_invited {
        <button
          aria-label="Delete {person.email}"
          on.click={await Server.people.withdraw(person.id)}
        >
          "Delete"
        </button>
      }
    }
  </li>
}
