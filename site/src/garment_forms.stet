// Adding a garment, and changing its details.
import editing { Draft }
import router
import ../../share/details { Color, Details, Kind }
import ../../src/garments { Garment, Start }
import ../../src/people
import ./drawings { Picture }
import ./layout { DialogButtons, Field, FormDialog, Shell }
import ./person_select { PersonSelect }

view NewGarmentScreen() at "/new-garment" in Shell {
  live everyone = await Server.people.list()
  live earlier = await Server.garments.list()
  var draft = Draft<Details>.blank().preset((edit new) => {
    new.kind.set(:dress)
    new.color.set(:poppy)
  })

  action add(wearer_id: Text, start: Text, details: Details) {
    skip if running

    id = await Server.garments.add(wearer_id, details, parse_start(start))
    router.replace("/garments/{id}")
  }

  <title>"New garment"</title>
  <h1>"New garment"</h1>
  <form class="card garment-form" edits={edit @draft} key={1} on.submit={add(form)}>
    <DetailFields details={edit @draft}/>
    <div class="pair">
      <PersonSelect label="Who it's for" name="wearer_id" everyone={@everyone}/>
      <label>
        "Steps to start with"
        <select name="start">
          <option value="usual">"The usual ones for its kind"</option>
          <option value="none">"None, I'll write my own"</option>
          for garment in @earlier.reversed() {
            <option value={garment.id}>
              "Those of {garment.details.title} ({garment.wearer})"
            </option>
          }
        </select>
      </label>
    </div>
    <small class="muted">
      "You can change the steps and their minutes next. If someone's missing, "
      <a href="/people">"add them to your people"</a>
      "."
    </small>
    <footer>
      <button class="primary">"Add garment"</button>
      <button type="button" on.click={router.push("/garments")}>"Cancel"</button>
    </footer>
  </form>
}

fn parse_start(choice: Str) -> Start {
  match choice {
    "usual" => :usual_steps
    "none" => :no_steps
    else => :same_as(choice)
  }
}

pub view DetailsDialog(garment: Garment, on.close) {
  var draft = Draft.of(garment.details)

  <FormDialog class="roomy" aria-label="Details" on.close={on.close()}>
    <form
      edits={edit @draft}
      key={garment.id}
      on.submit={
        await Server.garments.change(garment.id, form)
        on.close()
      }
    >
      <h2>"Details"</h2>
      <DetailFields details={edit @draft}/>
      <DialogButtons accept="Save" on.cancel={on.close()}/>
    </form>
  </FormDialog>
}

view DetailFields(edit details: Draft<Details>) {
  <div class="pair">
    <Field
      label="Garment"
      value={edit @details.title}
      placeholder="Blue linen sundress"
      required
      autofocus
    />
    <Field label="Needed by, if there's a date" type="date" value={edit @details.needed_by}/>
  </div>
  <fieldset class="choices">
    <legend>"Kind"</legend>
    for kind in Kind.all {
      <label class="kind">
        <input type="radio" aria-label={kind.label} value={kind.name} checked={edit @details.kind}/>
        <Picture kind={kind} color={@details.color.value() else :ivory}/>
        {kind.label}
      </label>
    }
  </fieldset>
  <fieldset class="choices">
    <legend>"Fabric color"</legend>
    for color in Color.all {
      <input
        type="radio"
        class="swatch"
        style.--fabric={color.css}
        aria-label={color.label}
        data-tip={color.label}
        value={color.name}
        checked={edit @details.color}
      />
    }
  </fieldset>
}
