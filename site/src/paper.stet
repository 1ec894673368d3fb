import ./geometry { Point }
import ./wall { Wall, slant }

const origin = Point { x: 0.0, y: 0.0 }
const pixels_per_slice = 1.8

// The wall is drawn as thin slices, from its foot upward. Nearer paper then hides farther paper
// with no sorting, however tightly it's folded.
pub view Paper(wall: Wall) {
  live slices = (wall.height / pixels_per_slice).ceil().to_int_clamped(1, 40)

  <g class="paper" class.fine={wall.height < 8.0}>
    <defs>
      <g id="paper-slice">
        for face in wall.faces {
          <path
            class="face"
            class.front={face.shade.is_front}
            style.--light={face.shade.light}
            d={face.path}
          />
        }
      </g>
    </defs>
    <g class="shadow" transform="translate({origin.moved(slant, wall.height + 1.0).svg()})">
      <path d={wall.outline} stroke-width={wall.height * 0.8}/>
      <path d={wall.outline} stroke-width={wall.height * 0.35}/>
    </g>
    for slice in 0..@slices {
      depth = 1.0 - F64(slice) / F64(@slices)
      <g transform="translate({origin.moved(slant, depth * wall.height).svg()})">
        <use href="#paper-slice"/>
        for notch in wall.notches {
          <path
            class="face"
            class.front={notch.shade.is_front}
            style.--light={notch.shade.light}
            d={notch.sides(depth)}
          />
        }
      </g>
    }
    <path class="edge" d={wall.edge}/>
    for notch in wall.notches {
      <path class="notch" d={notch.outline(wall.height)}/>
    }
  </g>
}

pub view Pin(at: Point) {
  <g class="pin" transform="translate({at.svg()})">
    <circle class="pin-shadow" cx="2" cy="4" r="9"/>
    <circle class="pin-head" r="8"/>
    <circle class="pin-shine" cx="-2.5" cy="-2.7" r="2.4"/>
  </g>
}
