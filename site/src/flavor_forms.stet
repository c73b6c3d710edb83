// The dialogs that add a flavor, edit one, and edit the list of allergens.
import editing { Draft }
import text_search
import widgets/combobox { MultiSelect, Option }
import widgets/dialog { Dialog }
import ../../share/recipe { Recipe, Tint }
import ../../share/trace { Trace, Traces }
import ../../src/allergens
import ../../src/flavors { ListedFlavor }
import ./flavor_parts { Scoop }
import ./layout { DialogButtons, Field }

pub view NewFlavorDialog(known_traces: List<Text>, on.close) {
  var draft = Draft<Recipe>.blank()

  <Dialog aria-label="New flavor" on.close={on.close()}>
    <form
      edits={edit @draft}
      key="new"
      on.submit={
        _ = await Server.flavors.add(form)
        on.close()
      }
    >
      <h2>"New flavor"</h2>
      <RecipeFields draft={edit @draft} saved_traces={[]} known_traces={known_traces}/>
      <DialogButtons accept="Add flavor" on.cancel={on.close()}/>
    </form>
  </Dialog>
}

pub view FlavorEditor(flavor: ListedFlavor, known_traces: List<Text>, on.close) {
  var draft = Draft.of(flavor.recipe)

  <Dialog aria-label="Edit flavor" on.close={on.close()}>
    <form
      edits={edit @draft}
      key={flavor.id}
      on.submit={
        await Server.flavors.update(flavor.id, form)
        on.close()
      }
    >
      <h2>"Edit flavor"</h2>
      <RecipeFields
        draft={edit @draft}
        saved_traces={flavor.recipe.traces}
        known_traces={known_traces}
      />
      <DialogButtons accept="Save" on.cancel={on.close()}/>
    </form>
  </Dialog>
}

pub view AllergensEditor(listed: Traces, known_traces: List<Text>, on.close) {
  var draft = Draft.of(listed)

  <Dialog aria-label="Edit the allergens" on.close={on.close()}>
    <form
      edits={edit @draft}
      key="allergens"
      on.submit={
        await Server.allergens.update(form)
        on.close()
      }
    >
      <h2>"Edit the allergens"</h2>
      <TracesField
        label="Allergens"
        traces={edit @draft}
        saved={listed}
        known_traces={known_traces}
      >
        "Up to 12 traces, such as nuts. Saving a change lines up each open day afresh."
      </TracesField>
      <DialogButtons accept="Save" on.cancel={on.close()}/>
    </form>
  </Dialog>
}

view RecipeFields(edit draft: Draft<Recipe>, saved_traces: Traces, known_traces: List<Text>) {
  <Field label="Name" value={edit @draft.name} required autocomplete="off"/>
  <Field label="Description" value={edit @draft.description} autocomplete="off"/>
  <TracesField
    label="Traces"
    traces={edit @draft.traces}
    saved={saved_traces}
    known_traces={known_traces}
  >
    "What it leaves in the machine, such as green, mint or nuts."
  </TracesField>
  <fieldset>
    <legend>"Picture"</legend>
    <div class="tints">
      for tint in Tint.all {
        <label>
          <input
            type="radio"
            class="sr-only"
            aria-label={tint.name}
            value={tint}
            checked={edit @draft.tint}
          />
          <Scoop tint={tint}/>
        </label>
      }
    </div>
  </fieldset>
}

// This offers the traces that other flavors have, since two words for one trace would cost a wash.
view TracesField(
  label: Str,
  edit traces: Draft<Traces>,
  saved: Traces,
  known_traces: List<Text>,
  children: view(),
) {
  var search = ""
  live entered: List<Text> = @traces.map(trace => trace.text())
  live offered = traces_to_offer(@search.trim(), known_traces, @entered)

  fn choose(chosen: [Option]) {
    @traces.clear()
    for option in chosen { editing.enter(edit @traces.add(), option.value) }
  }

  <div class="traces-field">
    <label for="traces">{label}</label>
    <MultiSelect
      id="traces"
      form-part={edit @traces}
      allows_custom={true}
      chosen={@entered.map(trace => as_option(trace))}
      options={@offered.map(trace => as_option(trace))}
      on.search={@search = value}
      on.change={choose(value)}
    />
    <TheirChanges saved={saved} is_caught_up={@traces.value() == saved}/>
    <small class="muted">children() " Press Enter after each."</small>
  </div>
}

// What other makers have done to the traces, since the field last held those that are saved. This
// doesn't wait for "Keep mine", which Stet doesn't offer if they've changed a list and changed it
// back.
view TheirChanges(saved: Traces, is_caught_up: Bool) {
  var versions: List<Traces> = []
  live added = saved.filter(trace => @versions.any(earlier => not earlier.has(trace)))
  live removed =
    Set.of(@versions.flat_map(earlier => earlier.filter(trace => not saved.has(trace)))).keys()

  task remember {
    restart on saved, is_caught_up

    if is_caught_up { @versions.clear() }
    @versions.push(saved)
  }

  <div class="their-changes" role="status">
    if not @added.is_empty() { <strong>"Another maker added {@added.join(", ")}."</strong> }
    if not @removed.is_empty() {
      <strong>"Another maker removed {@removed.join(", ")}."</strong>
    }
  </div>
}

// Enter picks the first that's offered, so that has to be what was typed, or "nut" would be saved
// as "coconut". The list hides a trace that's already entered, so then it mustn't offer another.
fn traces_to_offer(typed: Str, known: [Text], entered: [Text]) -> List<Text> {
  if typed.is_empty() { return known }
  if entered.has(typed) { return [] }
  [Text(typed)] + known.filter(trace => trace != typed and text_search.contains(trace, typed))
}

fn as_option(trace: Str) -> Option { Option { value: trace, label: trace } }
