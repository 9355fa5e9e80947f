// The landlord's form for the names of the house and its flats, and its time zone.
import editing { Draft }
import text_search
import widgets/combobox
import widgets/toasts
import ../../share/house { House }
import ../../src/house_settings
import ./layout { Field }

pub view HouseForm(house: House) {
  var draft = Draft.of(house)

  <form
    class="card house-form"
    edits={edit @draft}
    key={1}
    on.submit={
      await Server.house_settings.update(form)
      toasts.show("The house's details have been saved.", kind: :success)
    }
  >
    <div class="columns">
      <Field label="Name of the house" value={edit @draft.name} required/>
      <TimeZoneField time_zone={edit @draft.time_zone}/>
    </div>
    <div class="columns">
      <Field label="Name of flat 1" value={edit @draft.flat_1} required/>
      <Field label="Name of flat 2" value={edit @draft.flat_2} required/>
      <Field label="Name of flat 3" value={edit @draft.flat_3} required/>
    </div>
    <footer><button>"Save details"</button></footer>
  </form>
}

view TimeZoneField(edit time_zone: Draft<Text>) {
  live names = Server.house_settings.time_zones()
  live matches = (@names else []).filter(name => text_search.contains(name, @time_zone.text()))

  <div>
    <label>
      "Time zone"
      <combobox.Combobox
        text={@time_zone.text()}
        options={@matches}
        no_options="Try the name of a large city nearby."
        form-part={edit @time_zone}
        on.input={@time_zone.set(value)}
        on.pick={@time_zone.set(value)}
      >
        view row(name) { {name} }
      </combobox.Combobox>
    </label>
  </div>
}
