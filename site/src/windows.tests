// The windows that the tests of layout try.
import test_tabs { BoundingBox }

// Each list has both sides of each change of layout, and then some usual sizes. site/layouts.css
// says where the changes are, in rems of 16 pixels.
const widths: List<Int> = both_sides_of([24, 35, 44, 48, 60]) + [320, 345, 450, 844]
const heights: List<Int> = both_sides_of([22, 31]) + [300, 390, 640, 900]

fn both_sides_of(rems: [Int]) -> List<Int> { rems.flat_map(rem => [16 * rem - 1, 16 * rem + 1]) }

pub const window_sizes: List<(Int, Int)> =
  [(320, 480), (1280, 800)] + widths.flat_map(width => heights.map(height => (width, height)))

pub fn lies_within(box: BoundingBox, width: Int, height: Int) -> Bool {
  0.0 <= box.x <= F64(width) - box.width and 0.0 <= box.y <= F64(height) - box.height
}
