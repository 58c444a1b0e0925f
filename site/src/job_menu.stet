// Saves the job as a file, opens one, or starts again. Undo takes any of these back.
import browser
import icons { Icon }
import json
import uploads
import widgets/dialog
import widgets/menus { Menu, MenuItem }
import widgets/toasts
import ./desk
import ./job { Job }
import ./sample { blank_job, sample_job }

// A hundred stems with a diameter at every centimeter fit in this, so a larger file is something
// else.
const max_file_size = 30_000_000

pub view JobMenu() {
  <uploads.FileButton
    class="ghost"
    aria-label="Open"
    accept=".json,application/json"
    multiple={false}
    on.files={for file in value { open(file) }}
  >
    <Icon name={icons.folder_open}/>
    <span class="wide-only">"Open"</span>
  </uploads.FileButton>
  <button class="ghost" aria-label="Download" on.click={download()}>
    <Icon name={icons.download}/>
    <span class="wide-only">"Download"</span>
  </button>
  <Menu class="ghost icon" aria-label="Start again">
    view label() { <Icon name={icons.ellipsis_vertical}/> }
    <MenuItem on.click={start_again(blank_job(), "Started a blank job.")}>
      "Start a blank job"
    </MenuItem>
    <MenuItem on.click={start_again(sample_job(), "Loaded the sample.")}>
      "Load the sample"
    </MenuItem>
  </Menu>
}

fn download() {
  Files.download(File([json.encode(desk.job)], "cutting-grid.json"))
}

action open(file: File) {
  queue if running

  text = if Files.size(file) <= max_file_size { await Files.read_text(file) } else { none }
  if text is some(contents) and json.try_decode<Job>(contents) is some(opened) {
    await replace_job(opened, "Opened {opened.mill.name}.")
  } else {
    toasts.show("That isn't a file from this page, so nothing has changed.", kind: :error)
  }
}

action start_again(next: Job, news: Text) {
  skip if running

  await replace_job(next, news)
}

fn replace_job(next: Job, news: Str) {
  if next == desk.job { return toasts.show("That's the job that is already open.") }
  if not desk.is_untouched() {
    is_agreed = await dialog.confirm(
      "Replace your job?",
      detail: "Undo can only bring it back until you leave or reload this page. To keep it, download it first.",
      accept: "Replace",
      is_destructive: true,
    )
    if not is_agreed { return }
  }

  desk.open(next)
  toasts.show("{news} Undo brings back what you had.")
}
