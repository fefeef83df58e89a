// A lead's forms for saying what they need.
import editing { Draft }
import notices { Notices }
import ../../src/lists
import ../../src/wordings { AsRead }
import ./layout { Field, FormButtons, FormDialog }
import ./titles { Name, Title }

pub view NewRequestDialog(on.close) {
  <FormDialog title="Ask the reporting team" on.close={on.close()}>
    <form
      on.submit={
        _ = await Server.lists.add(form)
        on.close()
      }
    >
      <Field label="What do you need?" name="title" required autocomplete="off"/>
      <label>
        "Details"
        <textarea
          name="details"
          placeholder="What will it help you decide? Which dates, figures and format?"
        ></textarea>
      </label>
      <p class="muted">"It joins the bottom of your list. Other departments can't read it."</p>
      <FormButtons submit="Add request" on.cancel={on.close()}/>
    </form>
  </FormDialog>
}

pub view WordingEditor(request: AsRead, on.close) {
  var draft = Draft.of(request.wording)

  <FormDialog title="Edit request #{request.number}" on.close={on.close()}>
    <form
      edits={edit @draft}
      key={request.number}
      on.submit={
        await Server.lists.rewrite(request.number, form)
        on.close()
      }
    >
      <Field label="What do you need?" value={edit @draft.title} required autocomplete="off"/>
      <TitleConflict saved={Name(request.number, request.wording.title)}/>
      <label>"Details" <textarea value={edit @draft.details}></textarea></label>
      <FormButtons submit="Save" on.cancel={on.close()}/>
    </form>
  </FormDialog>
}

// Stet's own notice would put the new title loose among its other words. Any notice that this
// doesn't draw is shown as usual.
view TitleConflict(saved: Name) {
  <Notices field="title" class="field-error">
    view show(notice) {
      if notice.kind is :changed_elsewhere {
        <p>"This changed to “" <Title name={saved}/> "” while you were editing."</p>
        <notices.Buttons notice={notice}/>
      }
    }
  </Notices>
}
