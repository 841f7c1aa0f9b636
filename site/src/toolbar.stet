// The buttons in the top corner.
import icons { Icon }
import widgets/dialog
import ./help { show_help }
import ./history
import ./keeping
import ./session
import ./sharing

pub view Toolbar() {
  <div class="toolbar">
    <div class="tools">
      <Tool label="Undo" disabled={not history.can_undo} on.click={session.perform(:undo)}>
        <Icon name={icons.undo_2}/>
      </Tool>
      <Tool label="Redo" disabled={not history.can_redo} on.click={session.perform(:redo)}>
        <Icon name={icons.redo_2}/>
      </Tool>
      <Tool
        label="Erase everything"
        disabled={not session.has_writing}
        on.click={session.perform(:clear)}
      >
        <Icon name={icons.trash_2}/>
      </Tool>
      <Tool label="How it works" on.click={show_help()}><Icon name={icons.info}/></Tool>
      <button class="share" disabled={not session.has_writing} on.click={sharing.share()}>
        <Icon name={icons.link}/><span>"Share"</span>
      </button>
    </div>
    if keeping.is_guest {
      <p class="guest">
        <span>"These rings came by link. "</span>
        <button class="link" on.click={keeping.leave_link()}>"Go to my own"</button>
      </p>
    }
  </div>
  if sharing.uncopied_link is some(link) {
    <dialog.Dialog aria-label="Share these rings" class="stack" on.close={sharing.dismiss_link()}>
      <label>"Copy this link to share your rings" <input readonly value={link} autofocus/></label>
      <button on.click={sharing.dismiss_link()}>"Done"</button>
    </dialog.Dialog>
  }
}

view Tool(label: Str, children: view(), ...button) {
  <button class="ghost icon" aria-label={label} data-tip={label} ...>children()</button>
}
