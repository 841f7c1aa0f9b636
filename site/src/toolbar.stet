// The buttons in the top corner.
import icons { Icon }
import widgets/dialog
import widgets/toasts
import ./help { show_help }
import ./history
import ./keeping
import ./packing { pack }
import ./session

// A test can't make its browser refuse a copy, so it replaces this port's provider.
pub port Copier {
  write(text: Str) within 1m -> copied | refused
}

pub data BrowserCopier {}

pub BrowserCopier is Copier {
  fn write(self, text: Str) -> Copier.write {
    if await Clipboard.write(text) { :copied } else { :refused }
  }
}

// A link that the browser wouldn't copy, and that's shown instead.
var uncopied_link: Text? = none

action share() {
  skip if running

  (shared, link_before) = (session.rings, session.last_link)
  link = keeping.link_to(pack(shared))
  if await Copier.write(link) is :copied {
    toasts.show("Link copied. Whoever opens it will see these rings.", kind: :success)
  } else {
    @uncopied_link = link
  }

  // A link that was opened while the browser was copying is the later of the two.
  if session.last_link == link_before { session.note_shared(shared) }
}

pub view Toolbar() {
  <div class="toolbar">
    <div class="tools">
      <Tool label="Undo" disabled={not history.can_undo} on.click={session.undo()}>
        <Icon name={icons.undo_2}/>
      </Tool>
      <Tool label="Redo" disabled={not history.can_redo} on.click={session.redo()}>
        <Icon name={icons.redo_2}/>
      </Tool>
      <Tool label="Erase everything" disabled={not session.has_writing} on.click={session.clear()}>
        <Icon name={icons.trash_2}/>
      </Tool>
      <Tool label="How it works" on.click={show_help()}><Icon name={icons.info}/></Tool>
      <button class="share" disabled={not session.has_writing} on.click={share()}>
        <Icon name={icons.link}/><span>"Share"</span>
      </button>
    </div>
    if keeping.is_guest {
      <p class="guest">
        <span>"These rings came by link. "</span>
        <button class="link" on.click={keeping.leave_link()}>"Go to my own"</button>
      </p>
    }
  </div>
  if @uncopied_link is some(link) {
    <dialog.Dialog aria-label="Share these rings" class="stack" on.close={@uncopied_link = none}>
      <label>"Copy this link to share your rings" <input readonly value={link} autofocus/></label>
      <button on.click={@uncopied_link = none}>"Done"</button>
    </dialog.Dialog>
  }
}

view Tool(label: Str, children: view(), ...button) {
  <button class="ghost icon" aria-label={label} data-tip={label} ...>children()</button>
}
