// Saving the worksheet to a file, opening one, and starting over.
import browser
import icons { Icon }
import json
import uploads
import widgets/dialog
import widgets/menus
import widgets/toasts
import ./rules/example
import ./rules/mine { LayoutError }
import ./rules/unchecked { UncheckedMine }
import ./rules/worksheet { Worksheet }
import ./state/desk
import ./state/playback

// Returns false if what's there is kept.
fn replace_sheet(question: Str, take sheet: Worksheet) -> Bool {
  is_sure = await dialog.confirm(
    question,
    detail: "It replaces the mine and the plan that you have now.",
    accept: "Replace",
  )
  if not is_sure { return false }

  sheet.drop_unknown()
  if not desk.change(it => it = copy sheet) { return false }
  playback.go_to(0)
  true
}

// A file's mine is looked at by itself first, so that the planner can be told what to put right.
// That goes for an old file too, which would otherwise be mended without a word.
fn unchecked_mine_in(text: Str) -> UncheckedMine? {
  {
    document = json.parse(text)
    var parts = document.at("mine").tree()
    _ = parts.remove("stet_version")
    some(parts.root().decode<UncheckedMine>())
  } catch _ {
    none
  }
}

fn describe_fault(error: LayoutError) -> Text {
  match error {
    :blank_name => "A place or a machine in it has no name."
    :name_taken(name) => "Two things in it are called {name}."
    :already_joined => "Two of its passages join the same two places."
    else => "Its layout isn't possible."
  }
}

action open_file(file: File) {
  skip if running

  text = await Files.read_text(file) else ""
  if unchecked_mine_in(text) is some(site) {
    site.check() catch error {
      return toasts.show("That plan can't be opened. {describe_fault(error)}", kind: :error)
    }
  }

  sheet = json.try_decode<Worksheet>(text)
    else return toasts.show("That isn't a plan that was saved from this page.", kind: :error)

  _ = await replace_sheet("Open this plan?", sheet)
}

fn download() {
  Files.download(
    File([json.encode(desk.sheet)], "shift-{desk.shift.clock(0).replace(":", "")}.json")
  )
}

pub view FileButtons(on.empty_mine) {
  action start_over(is_empty: Bool) {
    skip if running

    if not is_empty {
      _ = await replace_sheet("Load the example?", example.panel())
    } else if await replace_sheet("Start an empty mine?", example.blank()) {
      await on.empty_mine()
    }
  }

  <uploads.FileButton
    class="ghost icon"
    aria-label="Open a plan"
    data-tip="Open a plan"
    accept=".json"
    multiple={false}
    on.files={for file in value { open_file(file) }}
  >
    <Icon name={icons.folder_open}/>
  </uploads.FileButton>
  <button
    class="ghost icon"
    aria-label="Save to a file"
    data-tip="Save to a file"
    on.click={download()}
  >
    <Icon name={icons.download}/>
  </button>
  <menus.Menu class="ghost">
    view label() { "New" }
    <menus.MenuItem on.click={start_over(true)}>"An empty mine"</menus.MenuItem>
    <menus.MenuItem on.click={start_over(false)}>"The example"</menus.MenuItem>
  </menus.Menu>
}
