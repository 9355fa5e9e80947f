// The landlord's form for the names of the house and its flats, and its time zone.
import editing { Draft }
import widgets/toasts
import ../../share/house { House }
import ../../src/house_settings
import ./layout { Field }

pub view HouseForm(house: House) {
  live time_zones = Server.house_settings.time_zones()
  var draft = Draft.of(house)

  <form
    class="card house-form"
    edits={edit @draft}
    key={1}
    on.submit={
      await Server.house_settings.update(form)
      toasts.show("The house's details have been saved.", kind: :success)
    }
  >
    <div class="columns">
      <Field label="Name of the house" value={edit @draft.name} required/>
      <div>
        <label>
          "Time zone"
          <select value={edit @draft.time_zone}>
            for name in @time_zones else [copy house.time_zone] {
              <option value={name}>{name}</option>
            }
          </select>
        </label>
      </div>
    </div>
    <div class="columns">
      <Field label="Name of flat 1" value={edit @draft.flat_1} required/>
      <Field label="Name of flat 2" value={edit @draft.flat_2} required/>
      <Field label="Name of flat 3" value={edit @draft.flat_3} required/>
    </div>
    <footer><button>"Save details"</button></footer>
  </form>
}
