// The wall of windows, as every screen draws it.
import ../../share/pie { Slice }
import ./slice_art { SliceArt }

pub view Cabinet(children: view()) {
  <div class="cabinet">
    <p class="sign" aria-hidden="true">"Pies"</p>
    <div class="windows">children()</div>
  </div>
}

// If the slice has a `taker`, the door stands open and their name is in its place.
pub view PieWindow(slot: Int, slice: Slice, taker: Text? = none, ...span) {
  <span class="window" class.open={taker is not none} ...>
    <span class="plaque"><b>{slot + 1}</b><span class="flavor">{slice.flavor.title}</span></span>
    <span class="nook">
      if taker is some(name) {
        <span class="taker"><small>"Served to "</small>{name}</span>
      } else {
        <SliceArt flavor={slice.flavor} class="slice"/>
      }
      <span class="door"></span>
    </span>
    <span class="terms">
      <span class="price">{slice.price.with_noun("coin", "coins")}</span>
      <span class="points">{slice.points.with_noun("pt", "pts")}</span>
    </span>
  </span>
}
