// What's selected in the layout editor, and the changes that its fields make.
import unicode
import widgets/toasts
import ../rules/mine { LayoutError, Mine, Name, PassageId, PlaceId }
import ../state/desk

pub type Selection = nothing | place(PlaceId) | passage(PassageId)

pub var selection = Selection.nothing

pub fn select(chosen: Selection) { @selection = chosen }

fn explain(error: LayoutError) -> Text {
  match error {
    :no_such_place => "That needs a junction, and the mine has none."
    :same_ends => "A passage has to join two different places."
    :heading_taken => "A heading has room for only one machine."
    :machine_there => "A machine starts the shift there. Move it first."
    :blank_name => "Enter a short name."
    :name_taken(name) => "Something else is already called {name}."
    :already_joined => "Those two places already have a passage between them."
  }
}

pub fn change_mine(make_change: fn(edit Mine) fails LayoutError) {
  desk.change(sheet => {
    make_change(edit sheet.mine)
    sheet.drop_unknown()
  }) catch error {
    toasts.show(explain(error), kind: :warning)
  }
}

// Returns none, and says so, if what was typed is too short or too long.
pub fn checked_name(typed: Str) -> Name? {
  name = Name.of(unicode.trim(typed))
  if name is none { toasts.show(explain(:blank_name), kind: :warning) }
  name
}

pub fn rename_place(id: PlaceId, typed: Str) {
  place = copy desk.mine.places.get(id) else return
  name = checked_name(typed) else return
  change_mine(site => site.set_place(id, mine.Place { ..place, name }))
}
