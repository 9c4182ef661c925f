// The people that the sewer sews for, and their accounts.
import avatar { Avatar }
import calls { Seen }
import editing { Draft }
import icons { Icon }
import widgets/dialog
import widgets/menus { Menu, MenuItem }
import widgets/toasts
import ../../src/people { Account, Person }
import ./layout { DialogButtons, Field, FormDialog, Shell }
import ./person_select { by_name }

view PeopleScreen() at "/people" in Shell {
  live everyone = await Server.people.list()

  <title>"People"</title>
  <header>
    <hgroup>
      <h1>"People"</h1>
      <p>"Each wearer sees only their own garments and visits."</p>
    </hgroup>
  </header>
  <div class="with-aside">
    <ul class="list card">
      for person in by_name(@everyone) { <PersonRow person={person}/> }
    </ul>
    <NewPersonForm/>
  </div>
}

view NewPersonForm() {
  <form
    class="card"
    on.submit={
      _ = await Server.people.add(form)
      form.reset()
    }
  >
    <h2>"Add someone"</h2>
    <Field label="Name" name="name" required autocomplete="off"/>
    <Field label="Email, if they have one" name="email" type="email" autocomplete="off"/>
    <small class="muted">
      "They'll be mailed an invitation, so that they can follow their garments and say when they can come."
    </small>
    <button class="primary">"Add to the list"</button>
  </form>
}

view PersonRow(person: Person) {
  live decision = calls.deciding_on(person)
  var is_renaming = false
  var is_inviting = false
  var is_replacing = false

  <li class="person" tabindex="-1">
    <Avatar name={person.name}/>
    <div>
      <strong>{person.name}</strong>
      <small>{person.account?.email else "You enter their visits"}</small>
    </div>
    if person.account is some(account) {
      <AccountBadges account={account}/>
    } else {
      <button class="small" aria-label="Invite {person.name}" on.click={@is_inviting = true}>
        "Invite"
      </button>
    }
    <Menu class="ghost icon" aria-label="More for {person.name}">
      view label() { <Icon name={icons.ellipsis}/> }
      <MenuItem on.click={@is_renaming = true}>"Rename"</MenuItem>
      if person.account is none { <MenuItem on.click={remove(person)}>"Remove"</MenuItem> }
      if person.account is some(account) and not account.is_mine {
        <AccountItems person={person} account={account}/>
      }
      if person.account?.standing == :locked_out {
        <MenuItem on.click={@is_replacing = true}>"Invite at a new address"</MenuItem>
      }
    </Menu>
    if @is_renaming {
      <RenameDialog person={person} on.close={@is_renaming = false}/>
    }
    if @is_inviting {
      <InviteDialog person={person} on.close={@is_inviting = false}/>
    }
    if @is_replacing {
      <NewAddressDialog seen={@decision.seen} on.close={@is_replacing = false}/>
    }
  </li>
}

view AccountBadges(account: Account) {
  if account.role is :sewer { <span class="badge primary">"Sewer"</span> }
  if account.standing is :invited { <span class="badge">"Invited"</span> }
  if account.standing is :locked_out { <span class="badge danger">"Locked out"</span> }
}

// A menu's items go when it closes, so what they start can't belong to their view.
action invite_again(person_id: Text, email: Text) {
  skip if running

  await Server.people.invite(person_id, email)
  toasts.show("A new invitation is on its way to {email}.", kind: :success)
}

action make_sewer(person: Person) {
  skip if running

  detail = "They'll see and change every garment, and could lock you out."
  if await dialog.confirm("Make {person.name} a sewer?", detail, accept: "Share everything") {
    await Server.people.set_role(person.id, :sewer)
  }
}

action remove(person: Person) {
  skip if running

  detail = "Their visits will go too."
  if await dialog.confirm(
    "Remove {person.name}?",
    detail,
    accept: "Remove them",
    is_destructive: true,
  ) {
    await Server.people.remove(person.id)
  }
}

view AccountItems(person: Person, account: Account) {
  match account.standing {
    :invited => {
      <MenuItem on.click={invite_again(person.id, account.email)}>"Invite again"</MenuItem>
      <MenuItem on.click={Server.people.withdraw(person.id)}>"Withdraw the invitation"</MenuItem>
    }
    :active => {
      if account.role is :sewer {
        <MenuItem on.click={Server.people.set_role(person.id, :wearer)}>"Make a wearer"</MenuItem>
      } else {
        <MenuItem on.click={make_sewer(person)}>"Make a sewer"</MenuItem>
      }
      <MenuItem on.click={Server.people.set_locked_out(person.id, true)}>"Lock out"</MenuItem>
    }
    :locked_out => {
      <MenuItem on.click={Server.people.set_locked_out(person.id, false)}>"Let back in"</MenuItem>
    }
  }
}

view RenameDialog(person: Person, on.close) {
  var draft = Draft.of(person.name)

  <FormDialog aria-label="Rename {person.name}" on.close={on.close()}>
    <form
      edits={edit @draft}
      key={person.id}
      on.submit={
        await Server.people.rename(person.id, form)
        on.close()
      }
    >
      <h2>"Rename {person.name}"</h2>
      <Field label="New name" value={edit @draft} required autofocus/>
      <DialogButtons accept="Save" on.cancel={on.close()}/>
    </form>
  </FormDialog>
}

view InviteDialog(person: Person, on.close) {
  <FormDialog aria-label="Invitation for {person.name}" on.close={on.close()}>
    <form
      on.submit={
        await Server.people.invite(person.id, form)
        on.close()
      }
    >
      <h2>"Invite {person.name}"</h2>
      <Field label="Their email" name="email" type="email" required autocomplete="off" autofocus/>
      <DialogButtons accept="Send invitation" on.cancel={on.close()}/>
    </form>
  </FormDialog>
}

view NewAddressDialog(seen: Seen<Person>, on.close) {
  live person = seen.value

  fn ask_and_invite(email: Text) {
    question = "End {@person.name}'s old account for good?"
    detail = "It can never sign in or be let back in. Whoever accepts the invitation at {email} will see {@person.name}'s garments and visits, as a wearer."
    if await dialog.confirm(question, detail, accept: "End it and invite", is_destructive: true) {
      await Server.people.replace_account(seen, email)
      on.close()
    }
  }

  <FormDialog aria-label="New address for {@person.name}" on.close={on.close()}>
    <form on.submit={await ask_and_invite(form)}>
      <hgroup>
        <h2>"Invite {@person.name} at a new address"</h2>
        if @person.account is some(account) {
          <p>"This replaces the account at {account.email}."</p>
        }
      </hgroup>
      <Field label="New email" name="email" type="email" required autocomplete="off" autofocus/>
      <DialogButtons accept="Send invitation" on.cancel={on.close()}/>
    </form>
  </FormDialog>
}
