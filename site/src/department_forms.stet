// The manager's forms for adding a department and changing one.
import editing { Draft }
import ../../src/departments { Terms }
import ./layout { Field, FormButtons, FormDialog }

const share_hint = "A weight from 1 to 100. Twice the share earns twice the hours."

pub view NewDepartmentDialog(on.close) {
  <FormDialog title="Add a department" on.close={on.close()}>
    <form
      on.submit={
        _ = await Server.departments.add(form)
        on.close()
      }
    >
      <Field label="Name" name="name" required autocomplete="off"/>
      <Field label="Share" hint={share_hint} name="share" inputmode="numeric" value="1" required/>
      <FormButtons submit="Add" on.cancel={on.close()}/>
    </form>
  </FormDialog>
}

pub view DepartmentEditor(id: Int, terms: Terms, on.close) {
  var draft = Draft.of(terms)

  <FormDialog title="Change {terms.name}" on.close={on.close()}>
    <form
      edits={edit @draft}
      key={id}
      on.submit={
        await Server.departments.update(id, form)
        on.close()
      }
    >
      <Field label="Name" value={edit @draft.name} required autocomplete="off"/>
      <Field
        label="Share"
        hint={share_hint}
        value={edit @draft.share}
        inputmode="numeric"
        required
        autofocus
      />
      <FormButtons submit="Save" on.cancel={on.close()}/>
    </form>
  </FormDialog>
}
