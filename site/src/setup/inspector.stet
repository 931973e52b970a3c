// The fields for whatever is selected on the layout map.
import icons { Icon }
import widgets/menus
import ../rules/mine { Passage, PassageId, Place, PlaceId, Width }
import ../state/desk
import ../wording { passage_name, place_name }
import ./additions
import ./edits { change_mine, select }
import ./number_field { NumberField }
import ./ranges

table describe(width: Width) -> Str {
  :single => "Single: one machine at a time"
  :double => "Double: machines can pass"
  :closed => "Closed"
}

pub view Inspector() {
  <aside class="card stack" aria-label="Selected part" tabindex="-1">
    match edits.selection {
      :place(id) if desk.mine.places.has(id) => <PlaceFields key={id} id={id}/>
      :passage(id) if desk.mine.passages.has(id) => <PassageFields key={id} id={id}/>
      else => <Help/>
    }
  </aside>
}

view Help() {
  <h2>"Tunnel layout"</h2>
  <p>"Pick a junction to drive new tunnels from it, or a passage to set its length and width."</p>
  <p class="muted">
    "Machines can wait and pass each other at a junction, but not at a bend, which only joins two single-width passages. A heading has room for one."
  </p>
  <p class="muted">"Drag a place to tidy the map. Journeys go by the lengths that you enter."</p>
  if desk.mine.junctions().is_empty() {
    <button on.click={change_mine(site => select(:place(additions.add_first_junction(edit site))))}>
      "Add a junction"
    </button>
  }
}

view PlaceFields(id: PlaceId) {
  live is_heading = desk.mine.is_heading(id)
  live joinable = additions.joinable(desk.mine, id)

  fn set_bay(is_bay: Bool) {
    change_mine(site => site.set_place(id, Place { ..site.places[id], is_bay }))
  }

  <h2>
    if @is_heading { "Heading" } else { "Junction" }
  </h2>
  <label>
    "Name" <input value={place_name(desk.mine, id)} on.change={edits.rename_place(id, value)}/>
  </label>
  if @is_heading {
    <p class="muted">"Its job lengths and tons are in the table of headings."</p>
  } else {
    <label>
      <input
        type="checkbox"
        checked={desk.mine.places.get(id)?.is_bay == true}
        on.change={set_bay(checked)}
      />
      "Passing bay"
    </label>
    if desk.mine.is_bend(id) {
      <p class="muted">"This is a bend, so machines can't wait or pass here."</p>
    }
    <button on.click={change_mine(site => _ = additions.add_heading(edit site, id))}>
      <Icon name={icons.pickaxe}/> "Add a heading from here"
    </button>
    <button on.click={change_mine(site => select(:place(additions.add_junction(edit site, id))))}>
      <Icon name={icons.git_fork}/> "Add a junction from here"
    </button>
  }
  if not @joinable.is_empty() {
    <menus.Menu>
      view label() { <Icon name={icons.spline}/> "Add a passage to…" }
      for other in @joinable key other {
        <menus.MenuItem
          on.click={change_mine(site => select(:passage(additions.join(edit site, id, other))))}
        >
          {place_name(desk.mine, other)}
        </menus.MenuItem>
      }
    </menus.Menu>
  }
  <button class="ghost danger" on.click={change_mine(site => site.remove_place(id))}>
    "Remove {place_name(desk.mine, id)}"
  </button>
}

view PassageFields(id: PassageId) {
  fn save(passage: Passage) { change_mine(site => site.set_passage(id, passage)) }

  passage = desk.mine.passages.get(id) else return

  <h2>{passage_name(desk.mine, passage)}</h2>
  <label>
    "Length in meters"
    <NumberField
      label="Length in meters"
      number={passage.meters}
      range={ranges.meters}
      on.enter={save(Passage { ..passage, meters: value })}
    />
  </label>
  <label>
    "Width"
    <select value={passage.width} on.change={save(Passage { ..passage, width: value })}>
      for width in Width.all { <option value={width.name}>{describe(width)}</option> }
    </select>
  </label>
  <button class="ghost danger" on.click={change_mine(site => site.remove_passage(id))}>
    "Remove this passage"
  </button>
}
