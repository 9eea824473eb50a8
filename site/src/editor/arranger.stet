// What lies over the card while its throws are arranged. Their numbers are buttons, and not part of
// the picture, so they keep their size on a small screen and can take the focus.
import ../rules/space { card_height, card_width }
import ./guides { Guides }
import ./studio

pub view Arranger() {
  <div class="arranger">
    <svg class="surface" viewBox="0 0 {card_width} {card_height}" role="img" aria-label="The card">
      <Guides fountain={studio.fountain} streams={studio.streams} has_numbers={false}/>
    </svg>
    for index, throw in studio.fountain.throws key index {
      stream = studio.streams.find_where(it => it.members.has(index)) else continue
      <button
        class="plain handle stream-{stream % 4}"
        style.--x="{100.0 * F64(throw.path[0].x) / F64(card_width)}%"
        style.--y="{100.0 * F64(throw.path[0].y) / F64(card_height)}%"
        aria-label="Move throw {index + 1}"
        aria-pressed={studio.selection == index}
        on.click={studio.select_throw(index)}
      >
        "{index + 1}"
      </button>
    }
  </div>
}
