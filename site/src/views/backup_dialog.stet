// Saves the budget to a file, or brings one back.
import browser
import icons { Icon }
import json
import uploads
import widgets/dialog
import widgets/toasts
import ../rules/backup
import ../rules/months
import ../state

pub fn download() {
  name = "steady-pay-{months.year(state.now)}-{months.of_year(state.now).zero_pad(2)}.json"
  Files.download(File([json.encode(state.saved)], name))
}

pub view BackupDialog(on.close) {
  var has_failed = false

  action restore(file: File) {
    queue if running

    found = backup.read(await Files.read_text(file) else "")
    @has_failed = found is none
    state.replace_with(found else return)
    toasts.show("Your backup is restored. Undo brings back what was here.", kind: :success)
    await on.close()
  }

  <dialog.Dialog aria-label="Backup" on.close={on.close()}>
    <form on.submit={on.close()}>
      <h2>"Backup"</h2>
      <p>
        "Your budget is kept in this browser and is never sent anywhere. Download a copy to keep it safe, or to move it to another device."
      </p>
      <div class="row">
        <button type="button" class="primary" on.click={download()}>
          <Icon name={icons.download}/>"Download a copy"
        </button>
        <uploads.FileButton
          accept=".json,application/json"
          multiple={false}
          on.files={for file in value { restore(file) }}
        >
          <Icon name={icons.upload}/>"Restore from a file"
        </uploads.FileButton>
      </div>
      if @has_failed {
        <p class="alert danger" role="alert">
          "That isn't a Steady Pay backup, so nothing was changed."
        </p>
      }
      <footer><button>"Close"</button></footer>
    </form>
  </dialog.Dialog>
}
