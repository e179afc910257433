// The real server against a plain list of people, over made-up invitations, acceptances and changes
// to accounts. This model says who is in the book and whose link works, from README.md and NOTES.md
// alone.
import calls
import random
import server/scenarios { TestClient, checkpoint, kill, start }
import ./main { play }
import ./people { Invitation }
import ./roles { Role }
import ./test_calls { is_accepted }
import ./test_people { accept, address, invite, mailed_code, open_office, signed_in }

with scenarios

const names: List<Text> = ["Admin", "Eve", "Mo", "Al", "Bea", "Cy", "Di", "Zed"]

// Someone has a sender for as long as their invitation is open, and a code while its link works.
data Entry {
  name: Text,
  role: Role,
  is_disabled: Bool = false,
  sender: Text? = none,
  code: Text? = none,
}

data Model {
  entries: List<Entry> = [
    Entry { name: "Admin", role: :admin },
    Entry { name: "Eve", role: :admin },
    Entry { name: "Mo", role: :manager },
  ],
  dead_codes: List<Text> = [],
}

fn Entry.is_in(self) -> Bool { @sender is none and not @is_disabled }

fn Entry.could_send(self, role: Role) -> Bool {
  @is_in() and (@role, role) is (:admin, _) | (:manager, :leader)
}

fn Entry.may_change(self, other: Entry) -> Bool { @name != other.name and @could_send(other.role) }

fn Model.position(self, name: Str) -> Int? { @entries.find_where(it => it.name == name) }

fn Model.end_link(edit self, at: Int) {
  if @entries[at].code.take() is some(code) { @dead_codes.push(code) }
}

fn Model.delete(edit self, at: Int) {
  @end_link(at)
  _ = @entries.remove(at)
}

// Whatever has just happened, no invitation stays that its sender couldn't send now.
fn Model.end_invitations(edit self) -> List<Invitation> {
  var ended = List<Invitation>()
  for at in reverse 0..@entries.size {
    if @entries[at].sender is some(name)
        and not @entries[@position(name) else never].could_send(@entries[at].role) {
      Entry { name: invitee, role, .. } = @entries[at]
      ended.push(Invitation { name: invitee, email: address(invitee), role })
      @delete(at)
    }
  }

  ended.sorted_by(it => it.name)
}

fn Model.invite(edit self, actor: Entry, client: TestClient, name: Str, role: Role) {
  is_free = @entries.all(it => {
    it.name != name or (it.sender is not none and not it.is_disabled and actor.may_change(it))
  })

  is_fine = is_free and actor.could_send(role)
  since = checkpoint()
  expect is_accepted(() => client.send(Server.people.invite(name, address(name), role))) == is_fine
  if not is_fine { return }
  if @position(name) is some(at) { @delete(at) }
  @entries.push(Entry { name, role, sender: actor.name, code: mailed_code(name, since) })
}

fn Model.take_a_step(edit self, edit rng: random.Rng) {
  staff = @entries.filter(it => it.could_send(:leader))
  actor = staff[rng.below(staff.size)]
  client = signed_in(actor.name.lower_ascii())
  role = Role.all[rng.below(3)]

  // Half of the changes are to someone who has an invitation out, if anyone has.
  senders = @entries.filter_map(it => @position(try it.sender))
  is_sender = not senders.is_empty() and rng.below(2) == 0
  at = if is_sender { senders[rng.below(senders.size)] } else { rng.below(@entries.size) }
  target = copy @entries[at]
  listed = client.send(Server.people.list())
  id = (listed.first_where(it => it.name == target.name) else never).id
  var ended = List<Invitation>()
  match rng.below(16) {
    0..=6 => @invite(actor, client, names[2 + rng.below(names.size - 2)], role)
    7..=9 => {
      is_fine = actor.role is :admin and actor.may_change(target)
      expect is_accepted(() => ended = client.send(Server.people.set_role(id, role))) == is_fine
      if is_fine { @entries[at].role = role }
      if is_fine and target.sender is not none { @entries[at].sender = actor.name }
    }
    10..=12 => {
      is_fine = actor.may_change(target)
      changing = Server.people.set_disabled(id, not target.is_disabled)
      expect is_accepted(() => ended = client.send(changing)) == is_fine
      if is_fine {
        @entries[at].is_disabled = not target.is_disabled
        @end_link(at)
      }
    }
    13 => {
      is_fine = actor.may_change(target) and target.sender is not none
      expect is_accepted(() => client.send(Server.people.withdraw(id))) == is_fine
      if is_fine { @delete(at) }
    }
    else => if @entries.find_where(it => it.code is not none) is some(first) { @accept(first) }
  }

  expect @end_invitations() == ended.sorted_by(it => it.name)
}

fn Model.accept(edit self, at: Int) {
  expect accept(@entries[at].code else never)
  @entries[at].sender = none
  @end_link(at)
}

fn Model.compare_with_server(self) {
  admin = @entries.first_where(it => it.could_send(:admin)) else never
  listed = signed_in(admin.name.lower_ascii()).send(Server.people.list()).sorted_by(it => it.name)
  expected = @entries.sorted_by(it => it.name)
  expect listed.map(it => (it.name, it.role, it.is_disabled, it.is_invited))
    == expected.map(it => (it.name, it.role, it.is_disabled, it.sender is not none))
  expect listed.map(it => it.invited_by) == expected.map(it => it.sender)
}

test "an invitation lasts just as long as its sender could still send it" (seed: u32) {
  set_time_limit(2m)
  play(() => {
    _ = open_office()
    var model = Model {}, rng = random.new(seed)
    for step in 0..40 {
      if step == 20 {
        kill()
        start([])
      }

      model.take_a_step(edit rng)
      model.compare_with_server()
    }

    for code in model.dead_codes { expect not accept(code) }
    for at in 0..model.entries.size {
      if model.entries[at].code is not none { model.accept(at) }
    }

    model.compare_with_server()
  })
}
