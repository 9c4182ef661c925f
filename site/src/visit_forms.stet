// Adding a visit, and changing one.
import editing { Draft }
import time { Date }
import ../../src/account { Me }
import ../../src/people
import ../../src/visits { Arrangement, Visit }
import ./layout { DialogButtons, Field, FormDialog }
import ./person_select { PersonSelect }

// A wearer's visit is their own, and the sewer says whose she is adding.
pub view NewVisitDialog(me: Me, day: Date? = none, on.close) {
  <FormDialog aria-label="A new visit" on.close={on.close()}>
    <form
      on.submit={
        // allow(unchecked-edit): the form only suggests a day, and replaces nothing.
        await Server.visits.add(form)
        on.close()
      }
    >
      if me.role is :sewer {
        <h2>"Someone's coming"</h2>
        <Visitor/>
      } else {
        <h2>"I can come"</h2>
        <input type="hidden" name="person_id" value={me.id}/>
      }
      <Field label="Day" name="day" type="date" value={day} required/>
      <Field
        label="Note"
        name="note"
        placeholder="After lunch, until about five"
        autocomplete="off"
      />
      <DialogButtons accept="Add the visit" on.cancel={on.close()}/>
    </form>
  </FormDialog>
}

view Visitor() {
  live everyone = Server.people.list()

  <PersonSelect label="Who" name="person_id" everyone={@everyone else []}/>
}

pub view ChangeVisitDialog(visit: Visit, on.close) {
  var draft = Draft.of(Arrangement { day: visit.day, note: visit.note })

  <FormDialog aria-label="Change a visit" on.close={on.close()}>
    <form
      edits={edit @draft}
      key={(visit.person_id, visit.day)}
      on.submit={
        await Server.visits.change(visit.person_id, visit.day, form)
        on.close()
      }
    >
      <h2>"Change this visit"</h2>
      <Field label="Day" type="date" value={edit @draft.day} required/>
      <Field label="Note" value={edit @draft.note} autocomplete="off"/>
      <DialogButtons accept="Save" on.cancel={on.close()}/>
    </form>
  </FormDialog>
}
