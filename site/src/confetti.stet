import ./scene { mat_height, mat_width }

const clippings = 36

// The golden angle spreads the clippings evenly, and without any pattern that shows.
const degrees_apart = 137.5

// Paper clippings, thrown from just above the middle of the mat.
pub view Confetti() {
  <g class="confetti" transform="translate({mat_width / 2.0} {mat_height / 2.0 - 10.0})">
    for i in 0..clippings {
      <path
        d="M-7,-5 7,-5 0,8Z"
        style.--angle="{F64(i) * degrees_apart}deg"
        style.--reach="{150 + 5 * i}px"
      />
    }
  </g>
}
