// The manager's forms for inviting someone and for changing their name or role.
import editing { Draft }
import widgets/toasts
import ../../src/departments { Listed }
import ../../src/people { Person }
import ../../src/roles { Role }
import ./layout { Field, FormButtons, FormDialog }

pub table role_title(role: Role) -> Str {
  :lead    => "Department lead"
  :analyst => "Analyst"
  :manager => "Manager"
}

pub view InviteDialog(choices: [Listed], on.close) {
  var role = Role.lead

  <FormDialog title="Invite a colleague" on.close={on.close()}>
    <form
      on.submit={
        await Server.people.invite(form)
        toasts.show("The invitation is on its way.", kind: :success)
        on.close()
      }
    >
      <Field label="Their name" name="name" required autocomplete="off"/>
      <Field label="Their email" name="email" type="email" required autocomplete="off"/>
      <label>"Their role" <select name="role" value={edit @role}><RoleOptions/></select></label>
      if @role is :lead {
        <label>
          "Their department"
          <select name="department_id"><DepartmentOptions choices={choices}/></select>
        </label>
      }
      if @role is :manager { <ManagerWarning/> }
      <FormButtons submit="Invite" on.cancel={on.close()}/>
    </form>
  </FormDialog>
}

pub view NameEditor(person: Person, on.close) {
  var draft = Draft.of(person.name)

  <FormDialog title="Change {person.name}'s name" on.close={on.close()}>
    <form
      edits={edit @draft}
      key={person.id}
      on.submit={
        await Server.people.rename(person.id, form)
        on.close()
      }
    >
      <Field label="Their name" value={edit @draft} required autocomplete="off"/>
      <FormButtons submit="Save" on.cancel={on.close()}/>
    </form>
  </FormDialog>
}

pub view PostEditor(person: Person, choices: [Listed], on.close) {
  var draft = Draft.of(person.post)

  <FormDialog title="Change {person.name}'s role" on.close={on.close()}>
    <form
      edits={edit @draft}
      key={person.id}
      on.submit={
        await Server.people.set_post(person.id, form)
        on.close()
      }
    >
      <label>"Their role" <select value={edit @draft.role}><RoleOptions/></select></label>
      if @draft.role.value() is some(:lead) {
        <label>
          "Their department"
          <select value={edit @draft.department_id}><DepartmentOptions choices={choices}/></select>
        </label>
      }
      if @draft.role.value() is some(:manager) { <ManagerWarning/> }
      <FormButtons submit="Save" on.cancel={on.close()}/>
    </form>
  </FormDialog>
}

view RoleOptions() {
  for role in Role.all key role { <option value={role}>{role_title(role)}</option> }
}

view DepartmentOptions(choices: [Listed]) {
  <option value="">
    if choices.is_empty() { "Add a department under Shares first" } else { "Choose one" }
  </option>
  for choice in choices {
    <option value="{choice.id}">
      {choice.terms.name} if choice.is_retired { " (retired)" }
    </option>
  }
}

view ManagerWarning() {
  <p class="muted">"A manager can demote or disable any other manager, including you."</p>
}
