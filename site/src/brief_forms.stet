// A lead's forms for saying what they need.
import ../../src/lists
import ./layout { Field, FormButtons, FormDialog }

pub view NewRequestDialog(on.close) {
  <FormDialog title="Ask the reporting team" on.close={on.close()}>
    <form
      on.submit={
        _ = await Server.lists.add(form)
        on.close()
      }
    >
      <Field label="What do you need?" name="title" required autocomplete="off"/>
      <label>
        "Details"
        <textarea
          name="details"
          placeholder="What will it help you decide? Which dates, figures and format?"
        ></textarea>
      </label>
      <p class="muted">"It joins the bottom of your list. Other departments can't read it."</p>
      <FormButtons submit="Add request" on.cancel={on.close()}/>
    </form>
  </FormDialog>
}
