// The dialog in which a variety is added or edited.
import text_search
import widgets/combobox { Combobox }
import widgets/dialog
import widgets/toasts
import ./day_field { DayField }
import ./rules/calendar
import ./rules/catalog { Packet }
import ./rules/entry { Entry, Subject }
import ./rules/garden { Id }
import ./rules/planting { Days, Planting }
import ./rules/species { Species }
import ./rules/varieties { Problem }
import ./state/plan
import ./state/selection
import ./state/store

const usual_wait_after_frost = 14

var subject: Subject? = none

pub fn add_variety() {
  sown = calendar.nearest_day(plan.garden.season.last_frost + usual_wait_after_frost)
  @subject = Subject { id: none, entry: Entry { sown } }
}

pub fn edit_variety(id: Id, planting: Planting) {
  @subject = Subject { id, entry: Entry.from_planting(planting) }
}

pub view VarietyDialog() {
  if @subject is some(subject) {
    title = if subject.id is none { "Add a variety" } else { "Edit this variety" }

    // A stray click outside an AlertDialog doesn't throw away what's been typed.
    <dialog.AlertDialog aria-label={title} on.close={@subject = none}>
      <h2>{title}</h2>
      <VarietyForm opened={subject}/>
    </dialog.AlertDialog>
  }
}

view VarietyForm(opened: Subject) {
  var typed = opened.entry
  var problem: Problem? = none

  fn save() {
    change = @typed.to_change(store.saved, opened) catch found {
      @problem = found
      return
    }

    if not plan.apply(change) { return }
    if change is :add(added) {
      selection.set(store.saved.plantings.keys().max())
      if opened.id is not none {
        toasts.show(
          "Another tab removed or renamed its row, so {added.name} was added as a new variety.",
          duration: 8s,
        )
      }
    }

    @subject = none
  }

  <form on.submit={save()} on.input={@problem = none}>
    <NameField
      name={edit @typed.name}
      on.choose={@typed = Entry.from_planting(value.sown_on(@typed.sown))}
    />
    <SpeciesField species={edit @typed.species}/>
    <div class="stages">
      <DaysField label="Days to first flower" days={edit @typed.to_flower}/>
      <DaysField label="Days in flower" days={edit @typed.in_flower}/>
      <DaysField label="Days more to ripen" days={edit @typed.to_ripen}/>
    </div>
    // Another tab may mark it while the form is open.
    if opened.row_in(store.saved) is some(row) and row.is_already_sown {
      <DayField label="Sowing date" day={row.sown} is_fixed={true}/>
      <small>"It’s already sown, so its date is fixed."</small>
    } else {
      <DayField label="Sowing date" day={@typed.sown} on.choose={@typed.sown = value}/>
    }
    if @problem is some(problem) { <p class="alert danger" role="alert">{problem.advice}</p> }
    <footer>
      <button type="button" on.click={@subject = none}>"Cancel"</button>
      <button class="primary">"Save"</button>
    </footer>
  </form>
}

view NameField(edit name: Text, on.choose: Packet) {
  live packets = Packet.all.filter(it => text_search.contains(it.title, @name.trim()))

  <div class="field">
    <label for="variety">"Variety"</label>
    <Combobox
      id="variety"
      text={@name}
      options={@packets}
      no_options=""
      on.input={@name = value}
      on.pick={on.choose(value)}
    >
      view row(packet) { {packet.title} }
    </Combobox>
    <small>"Type any name, or pick a suggestion to start from its illustrative timings."</small>
  </div>
}

view SpeciesField(edit species: Text) {
  // Those that she has already typed are offered too, so that a slip can't make two of one.
  live known = varieties.known_species(store.saved)
  live matches =
    @known.keys().filter(it => text_search.contains("{it.name} {crops_in(it)}", @species.trim()))

  <div class="field">
    <label for="species">"Species"</label>
    <Combobox
      id="species"
      text={@species}
      options={@matches}
      no_options=""
      on.input={@species = value}
      on.pick={@species = value.name}
    >
      view row(it) { <i>{it.name}</i> " " <small>{crops_in(it)}</small> }
    </Combobox>
    if Species.from_typing(@species) is some(typed)
        and varieties.species_problem(typed) is none
        and not @known.has(typed) {
      <small class="new-species">
        "This species is new here. Check its spelling, since only the same name can cross with it."
      </small>
    } else {
      <small>"Copy the Latin name from the packet, or search by a crop such as corn."</small>
    }
  </div>
}

fn crops_in(species: Species) -> Text { catalog.crop_of(species)?.includes else "" }

view DaysField(label: Str, edit days: Days?) {
  <label class="field"><span>{label}</span> <input inputmode="numeric" value={edit @days}/></label>
}
