// The choice of a message's color. It floats over the page, so it takes no room from the picture.
import icons { Icon }
import widgets/floating
import widgets/menus
import ./rings { Message, Tint }
import ./session
import ./shelf { describe }

pub view ColorMenu(message: Message) {
  <menus.Menu
    class="color"
    aria-label="Color of this message"
    aria-description={message.tint.label}
    data-tip="Choose its color"
    popup_label="Colors"
    placement={floating.Placement { side: :top, align: :end }}
  >
    view label() {
      <span class="swatch" style.background-color={message.tint.color}></span>
    }
    for tint in Tint.all { <Swatch message={message} tint={tint}/> }
  </menus.Menu>
}

fn trade_warning(tint: Tint) -> Text? {
  holder = try session.rings.messages.first_where(message => message.tint == tint)
  "trades with {describe(holder)}"
}

view Swatch(message: Message, tint: Tint) {
  is_present = tint == message.tint
  warning = if is_present { none } else { trade_warning(tint) }

  <menus.RadioItem
    class="choice"
    aria-label={tint.label}
    aria-description={warning}
    checked={is_present}
    on.click={session.perform(:recolor(message.moment, tint))}
  >
    <span class="swatch" style.background-color={tint.color}>
      if is_present { <Icon name={icons.check}/> }
    </span>
    {tint.label}
    if warning is some(words) { <small>{words}</small> }
  </menus.RadioItem>
}
