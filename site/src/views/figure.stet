import ../art/sketches { sketch_of }
import ../rules/things { Thing }

// A thing's sketch. It has no label, since that would name the thing.
pub view Figure(thing: Thing) {
  <svg class="figure" viewBox="0 0 100 100" aria-hidden="true">
    for index, mark in sketch_of(thing) key index {
      <path
        d={mark.path}
        fill={mark.fill?.css else "none"}
        stroke={mark.stroke?.css else "none"}
        stroke-width={mark.width}
        stroke-linecap="round"
        stroke-linejoin="round"
      />
    }
  </svg>
}
