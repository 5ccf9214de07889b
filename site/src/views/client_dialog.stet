// Adds a client, or renames or removes one.
import unicode
import widgets/dialog
import ../rules/budget { Client }
import ../state

pub view ClientDialog(client: Client?, on.close) {
  var name = client?.name else ""

  fn save() {
    typed: Text = unicode.trim(@name)
    if typed.is_empty() { return }
    if client is some(shown) {
      // Another tab may have renamed them meanwhile.
      if typed != shown.name {
        state.change((budget, _) => budget.rename_client(shown.id, typed))
      }
    } else {
      state.change((budget, _) => budget.add_client(typed))
    }

    on.close()
  }

  fn remove(id: Int) {
    state.change((budget, _) => budget.remove_client(id))
    on.close()
  }

  title = if client is none { "New client" } else { "Edit client" }

  <dialog.Dialog aria-label={title} on.close={on.close()}>
    <form on.submit={save()}>
      <h2>{title}</h2>
      <label>"Name" <input autofocus maxlength="40" value={edit @name}/></label>
      if client is not none {
        <p class="muted">
          "Removing a client drops what you expect from them, and keeps what they've paid."
        </p>
      }
      <footer>
        if client is some(known) and not known.is_former {
          <button type="button" class="ghost danger away" on.click={remove(known.id)}>
            "Remove"
          </button>
        }
        <button type="button" on.click={on.close()}>"Cancel"</button>
        <button class="primary" disabled={unicode.trim(@name).is_empty()}>"Save"</button>
      </footer>
    </form>
  </dialog.Dialog>
}
