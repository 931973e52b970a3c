// What's selected in the layout editor, and the changes that its fields make.
import unicode
import widgets/toasts
import ../rules/mine { LayoutError, Mine, Name, PassageId, PlaceId }
import ../state/desk
import ./additions { is_name_taken }

pub type Selection = nothing | place(PlaceId) | passage(PassageId)

pub var selection = Selection.nothing

pub fn select(chosen: Selection) { @selection = chosen }

table explain(error: LayoutError) -> Str {
  :no_such_place => "That needs a junction, and the mine has none."
  :same_ends     => "A passage has to join two different places."
  :heading_taken => "A heading has room for only one machine."
  :machine_there => "A machine starts the shift there. Move it first."
}

pub fn change_mine(make_change: fn(edit Mine) fails LayoutError) {
  desk.change(sheet => {
    make_change(edit sheet.mine)
    sheet.drop_unknown_orders()
  }) catch error {
    toasts.show(explain(error), kind: :warning)
  }
}

// Returns the name to use in place of `current`, or says what's wrong with the one that was typed.
pub fn checked_name(typed: Str, current: Str) -> Name? {
  name = Name.of(unicode.trim(typed)) else {
    toasts.show("Enter a short name.", kind: :warning)
    return none
  }

  if unicode.name_key(name) != unicode.name_key(current) and is_name_taken(desk.mine, name) {
    toasts.show("Something else is already called {name}.", kind: :warning)
    return none
  }

  name
}

pub fn rename_place(id: PlaceId, typed: Str) {
  place = copy desk.mine.places.get(id) else return
  name = checked_name(typed, place.name) else return
  change_mine(site => site.set_place(id, mine.Place { ..place, name }))
}
