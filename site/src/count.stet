import ./geometry { Point }

// How many notches an arm has, in the notebook's drawing. Its sign and its oblong badge keep it
// from being taken for a mark, which has a bare number.
pub view Count(arm: Size, count: Size, at: Point) {
  <g class="count" data-arm={arm + 1} transform="translate({at.svg()})">
    <rect x="-15" y="-11" width="30" height="22" rx="8"/>
    <text dy="0.35em">"×{count}"</text>
  </g>
}
