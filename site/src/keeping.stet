// Where the packed rings are kept. A visitor's own are in the browser's storage. Rings that came by
// a link stay in the address, along with any reply, so they never overwrite the visitor's own.
import browser
import json
import router
import storage
import ./packing { pack, unpack }
import ./rings { Rings }

const link_prefix = "rings="
const nothing_written = pack(Rings())

// Before a slot saves over a text that this refuses, it copies that to the key "rings.unread".
fn read_save(saved: Str) -> Text? {
  packed = try json.try_decode<Text>(saved)
  if unpack(packed) is none { none } else { packed }
}

// This area outlasts a crash, where the usual one can lose a minute of saves.
live own = storage.slot("rings", nothing_written, from_text: read_save, area: :unsent)

// Earlier versions of the page saved here. It's shown until the visitor's next change.
live earlier = storage.slot("rings", nothing_written, from_text: read_save)

live linked: Text? = router.fragment().strip_prefix(link_prefix).map(packed => Text(packed))

pub live is_guest = @linked is not none
pub live kept: Text = @linked else @own.found else @earlier.value
pub live own_save = @own.found
pub live has_unreadable_save = @own.is_unreadable or (@own.found is none and @earlier.is_unreadable)

// Whether the visitor came to the link in the address, and `keep` hasn't written there since.
pub live is_link_as_opened = @is_guest and router.arrival != :replaced

pub fn keep(packed: Text) {
  if @is_guest { router.replace("#{link_prefix}{packed}") } else { @own.set(packed) }
}

pub fn leave_link() { router.push("#") }

// Unlike leaving a link, this gives Back nothing to return to.
pub fn drop_link() { router.replace("#") }

pub fn link_to(packed: Str) -> Text {
  "{window.origin}{window.location.pathname}#{link_prefix}{packed}"
}
