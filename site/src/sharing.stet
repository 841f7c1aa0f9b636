// Share, and whether a reply on a link's rings still has to be sent.
import widgets/toasts
import ./keeping
import ./packing { pack }
import ./rings { Rings }
import ./session

// A test can't make its browser refuse a copy, so it replaces this port's provider.
pub port Copier {
  write(text: Str) within 1m -> copied | refused
}

pub data BrowserCopier {}

pub BrowserCopier is Copier {
  fn write(self, text: Str) -> Copier.write {
    if await Clipboard.write(text) { :copied } else { :refused }
  }
}

// The rings of the link that was last opened or shared in this tab.
var last_link: Rings? = none

// A link that the browser wouldn't copy, and that's shown instead.
pub var uncopied_link: Text? = none

pub live has_unsent_reply = keeping.is_guest and session.has_writing and @last_link != session.rings

// `link` is none for the visitor's own rings.
pub fn note_opened(take link: Rings?) { @last_link = link }

// The browser may take a while to copy, so this counts only if no other link is opened meanwhile.
pub action share() {
  skip if running

  (shared, link_before) = (session.rings, @last_link)
  await hand_over(keeping.link_to(pack(shared)))
  if @last_link == link_before { @last_link = shared }
}

fn hand_over(link: Text) {
  if await Copier.write(link) is :copied {
    toasts.show("Link copied. Whoever opens it will see these rings.", kind: :success)
  } else {
    @uncopied_link = link
  }
}

pub fn dismiss_link() { @uncopied_link = none }
