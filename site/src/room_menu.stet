// Saving the whole plant room to a file, and replacing it.
import browser
import icons { Icon }
import uploads
import widgets/dialog
import widgets/menus
import ./modes/drafting
import ./modes/operate
import ./modes/player
import ./navigation
import ./rules/example { example_room }
import ./rules/room { Room, read_room, write_room }
import ./saved

var is_opening = false
var problem = ""

action replace_room(room: Room, question: Text) {
  skip if running

  detail =
    "This replaces the drawing and all of its procedures. To keep them, save them to a file first."
  if not await dialog.confirm(question, detail: detail, accept: "Replace", is_destructive: true) {
    return
  }

  saved.change(it => it = room)
  operate.reset()
  player.go_to(0)
  drafting.select(:nothing)
  navigation.show(if room.plant.parts.is_empty() { :draw } else { :operate })
}

action open_file(file: File) {
  skip if running

  @problem = ""
  room = read_room(await Files.read_text(file) else "") else {
    @problem = "That isn't a plant room that this page saved."
    return
  }

  @is_opening = false
  replace_room(room, "Open this plant room?")
}

fn download() {
  room = Room { plant: saved.plant, procedures: saved.procedures }
  Files.download(File([write_room(room)], "plant-room.json"))
}

fn download_unreadable() {
  text = saved.stored_text() else return
  Files.download(File([text], "unreadable-plant-room.json"))
}

pub view UnreadableNotice() {
  if not saved.is_unreadable { return }

  <p class="alert warning unreadable" role="alert">
    "The plant room that was saved in this browser can't be read, so you're seeing the example. Your first change will replace the unreadable room."
    <button on.click={download_unreadable()}>"Save it to a file"</button>
  </p>
}

fn ask_for_file() {
  @problem = ""
  @is_opening = true
}

pub view RoomMenu() {
  <menus.Menu class="ghost" aria-label="Plant room">
    view label() {
      <Icon name={icons.folder_open}/><span class="wide-only">"Plant room"</span>
    }
    <menus.MenuItem on.click={download()}>"Save to a file"</menus.MenuItem>
    <menus.MenuItem on.click={ask_for_file()}>"Open a file…"</menus.MenuItem>
    <menus.MenuItem on.click={replace_room(Room.empty(), "Start a blank sheet?")}>
      "Start a blank sheet…"
    </menus.MenuItem>
    <menus.MenuItem on.click={replace_room(example_room(), "Load the example?")}>
      "Load the example…"
    </menus.MenuItem>
  </menus.Menu>
  if @is_opening {
    <dialog.Dialog aria-label="Open a file" on.close={@is_opening = false}>
      <div class="stack">
        <h2>"Open a file"</h2>
        <uploads.DropZone class="empty" on.files={for file in value { open_file(file) }}>
          <p>"Drop a saved plant room here."</p>
          <uploads.FileButton
            accept=".json"
            multiple={false}
            on.files={for file in value { open_file(file) }}
          >
            "Choose a file"
          </uploads.FileButton>
        </uploads.DropZone>
        if not @problem.is_empty() { <p class="danger" role="alert">{@problem}</p> }
        <button on.click={@is_opening = false}>"Cancel"</button>
      </div>
    </dialog.Dialog>
  }
}
