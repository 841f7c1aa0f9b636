import test_tabs { css }
import ./orbit { Moment }
import ./rings { Rings }
import ./screen { next_rest, shows_bar }
import ./visitor { address_of, bar, open_page, open_still }

with test_tabs

// Some are neighbors, and they lie on both sides of the cycle's end. Each has a bar at its own x.
const bars: List<(Moment, Int)> = [(0, -150), (1, 90), (3, -30), (122, 150), (123, -90), (124, 30)]

fn six_bars() -> Rings {
  var rings = Rings()
  for (moment, x) in bars { rings.write(moment, [bar(x)]) }
  rings
}

const bar_places: List<Int> = bars.map(it => it.1)

test "playing rests on each of six messages in turn, and only that one is clear" {
  set_time_limit(180s)
  tab = open_page(address: address_of(six_bars()))
  for turn, (moment, x) in bars + [bars[0]] {
    expect next_rest(tab, bars: bar_places) == ("{moment + 1}", [x])

    // The link's cards are revealed one at a time.
    expect tab.count(css(".show path")) == min(turn + 1, 6)
  }
}

test "a link plays its first message first, even if its last is just before that in the cycle" {
  set_time_limit(120s)
  var rings = Rings()
  rings.write(0, [bar(-150)])
  rings.write(each(125, 126), [bar(90)])
  tab = open_page(address: address_of(rings))
  expect tab.texts(css(".show")) == ["?", "?"]
  expect next_rest(tab, bars: bar_places) == ("1", [-150])
}

test "somebody who prefers less motion jumps straight to each message" {
  tab = open_still(six_bars())
  for (moment, x) in bars.reversed() {
    tab.type("Moment in the cycle", "{moment + 1}")
    expect bar_places.filter(place => shows_bar(tab, place)) == [x]
  }
}
