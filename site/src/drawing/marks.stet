// The rings that the ghost draws round whatever he's changed.
import ./railway { fork_x, load_x, main_line_y, track_y }
import ../rules/features { Detail, Feature }

data Ring { x: F64, y: F64, half_width: F64, half_height: F64 }

// These follow the places where cargo.stet puts a load's props.
table ring_on_load(detail: Detail) -> Ring {
  :thing or :amount => Ring { x: 0.0, y: -66.0, half_width: 146.0, half_height: 80.0 }
  :owner            => Ring { x: 168.0, y: -122.0, half_width: 60.0, half_height: 27.0 }
  :promise          => Ring { x: 182.0, y: -68.0, half_width: 45.0, half_height: 42.0 }
  :rarity           => Ring { x: -128.0, y: -108.0, half_width: 42.0, half_height: 48.0 }
  :trespass         => Ring { x: -180.0, y: -60.0, half_width: 45.0, half_height: 33.0 }
}

fn ring_for(feature: Feature) -> Ring {
  match feature {
    :heading => Ring {
      x: fork_x + 10.0,
      y: main_line_y - 62.0,
      half_width: 34.0,
      half_height: 34.0,
    }
    :of(track, detail) => {
      ring = ring_on_load(detail)
      Ring { ..ring, x: load_x + ring.x, y: track_y(track) + ring.y }
    }
  }
}

pub view Mark(feature: Feature) {
  ring = ring_for(feature)

  <rect
    class="mark"
    x={ring.x - ring.half_width}
    y={ring.y - ring.half_height}
    width={2.0 * ring.half_width}
    height={2.0 * ring.half_height}
    rx="22"
  />
}
