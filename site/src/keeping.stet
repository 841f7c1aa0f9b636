// Reads and writes the packed rings. A visitor's own are in the browser's storage. Rings that came
// by a link stay in the address, along with any reply, so they never overwrite the visitor's own.
import browser
import json
import router
import storage
import widgets/toasts
import ./packing { pack, unpack }
import ./rings { Rings }
import ./session
import ./sharing

const link_prefix = "rings="
const nothing_written = pack(Rings())

// Before a slot saves over a text that this refuses, it copies that to the key "rings.unread".
fn read_save(saved: Str) -> Text? {
  packed = try json.try_decode<Text>(saved)
  if unpack(packed) is none { none } else { packed }
}

// This area outlasts a crash, where the usual one can lose a minute of saves.
live own = storage.slot("rings", nothing_written, from_text: read_save, area: :unsent)

// Earlier versions of the page saved here. It's shown until the visitor's next change.
live earlier = storage.slot("rings", nothing_written, from_text: read_save)

live linked: Text? = router.fragment().strip_prefix(link_prefix).map(packed => Text(packed))

pub live is_guest = @linked is not none
pub live own_save = @own.found

// A link may hold the very same text as the visitor's own save, and is still other rings.
data Kept { packed: Text, is_link: Bool }

live kept = Kept { packed: @linked else @own.found else @earlier.value, is_link: @is_guest }

// What this tab last read or wrote, so that it can tell its own changes from news.
var known: Kept? = none

// This runs as the page opens, when a link is followed or left, and when another tab saves.
task open_kept_rings {
  restart on @kept

  if @known == @kept { return }
  found = unpack(@kept.packed) else return refuse_link()
  involves_link = @is_guest or @known?.is_link == true
  @known = @kept
  sharing.note_opened(if @is_guest { found } else { none })
  session.open(found, @kept.packed, if involves_link { :link_opened_or_left } else { :save_opened })
}

// Following the link that's already in the address gives nothing new to read, but still opens it.
// The address counts as replaced once `keep` has written a reply there.
task reopen_link {
  run while @is_guest and router.arrival != :replaced

  sharing.note_opened(session.rings)
}

// Unlike leaving a link, this gives Back nothing to return to.
fn refuse_link() {
  if not @is_guest { panic("a save that won't unpack is never offered") }
  toasts.show("That link is damaged. Part of it may have been cut off.", kind: :error)
  router.replace("#")
}

task report_unreadable_save {
  run while not @is_guest
    and (@own.is_unreadable or (@own.found is none and @earlier.is_unreadable))

  toasts.show("Your saved rings couldn’t be read, so they’ve been set aside.", kind: :error)
}

pub fn keep(packed: Text) {
  @known = Kept { packed, is_link: @is_guest }
  if @is_guest { router.replace("#{link_prefix}{packed}") } else { @own.set(packed) }
}

pub fn leave_link() { router.push("#") }

pub fn link_to(packed: Str) -> Text {
  "{window.origin}{window.location.pathname}#{link_prefix}{packed}"
}
