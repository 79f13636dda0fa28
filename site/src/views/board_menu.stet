// Moving a whole board in and out of the page. Each change here is one step for Undo.
import browser
import icons { Icon }
import json
import uploads
import widgets/dialog
import widgets/menus { Menu, MenuItem }
import widgets/toasts
import ../rules/board { Board }
import ../rules/sample { sample_board }
import ../state/clock
import ../state/plan
import ../state/selection

data Replacement { board: Board, message: Text }

var proposed: Replacement? = none

// This browser may have the only copy of someone's deals, and Undo doesn't outlast the page.
fn replace_board(board: Board, message: Str) {
  replacement = Replacement { board, message }
  has_work = not plan.is_sample and not plan.saved.towns.is_empty()
  if has_work { @proposed = replacement } else { carry_out(replacement) }
}

// This is a task since `confirm` declines a question that's asked from the file button's handler,
// as if the page had moved on.
task ask_before_replacing {
  restart on @proposed

  replacement = @proposed else return
  is_agreed = await dialog.confirm(
    "Replace your board?",
    detail: "Undo can't bring it back once this page is closed. To keep it, save it to a file first.",
    accept: "Replace it",
    is_destructive: true,
  )

  if is_agreed { carry_out(replacement) }
  @proposed = none
}

fn carry_out(replacement: Replacement) {
  plan.change(board => board = replacement.board)
  selection.clear()
  toasts.show(replacement.message)
}

fn save_file() {
  Files.download(File([json.encode(plan.saved)], "land-deals-{clock.today}.json"))
}

action open_file(file: File) {
  queue if running

  if await Files.read_text(file) is some(text) and json.try_decode<Board>(text) is some(board) {
    replace_board(board, "The file is open. Undo brings back your board.")
  } else {
    toasts.show("That file isn't a board, so nothing was changed.", kind: :error)
  }
}

pub view BoardMenu() {
  <uploads.FileButton
    class="ghost icon"
    aria-label="Open a file"
    data-tip="Open a file"
    accept=".json"
    multiple={false}
    on.files={for file in value { open_file(file) }}
  >
    <Icon name={icons.folder_open}/>
  </uploads.FileButton>
  <Menu class="ghost icon" aria-label="More">
    view label() { <Icon name={icons.ellipsis}/> }
    <MenuItem on.click={save_file()}>"Save to a file"</MenuItem>
    <MenuItem on.click={replace_board(Board(), "The board is empty. Undo brings it back.")}>
      "Start an empty board"
    </MenuItem>
    <MenuItem
      on.click={replace_board(
        sample_board(clock.now),
        "This is the sample. Undo brings back your board.",
      )}
    >
      "Load the sample"
    </MenuItem>
  </Menu>
}
