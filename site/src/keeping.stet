// Where the packed rings are kept. A visitor's own are in the browser's storage. Rings that came by
// a link stay in the address, along with any reply, so they never overwrite the visitor's own.
import browser
import router
import storage

const link_prefix = "rings="

// This area outlasts a crash, where the usual one can lose a minute of saves.
live own = storage.slot("rings", "", area: :unsent)

// Earlier versions of the page saved here. It's shown until the visitor's next change.
live earlier = storage.slot("rings", "")

live linked: Text? = router.fragment().strip_prefix(link_prefix).map(packed => Text(packed))

pub live is_guest = @linked is not none
pub live kept: Text = @linked else @own.found else @earlier.value

pub fn keep(packed: Text) {
  if @is_guest { router.replace("#{link_prefix}{packed}") } else { @own.set(packed) }
}

pub fn leave_link() { router.push("#") }

// Unlike leaving a link, this gives Back nothing to return to.
pub fn drop_link() { router.replace("#") }

pub fn link_to(packed: Str) -> Text {
  "{window.origin}{window.location.pathname}#{link_prefix}{packed}"
}
