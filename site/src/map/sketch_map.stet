// The map of Rajasthan, with villages and the lines between them.
import /share/geography { Position }
import ./frame { Frame }
import ./labels { Label }
import ./rajasthan

pub data Marker { name: Text, position: Position, is_home: Bool = false }

// On a phone, the map fills the window but for `margins` pixels, which allow for a scroll bar.
// allow(a11y): A click is only a shortcut for the latitude and longitude fields beside the map.
pub view SketchMap(
  shown: Frame,
  markers: [Marker],
  routes: [List<Position>] = [],
  margins: Int = 50,
  ...svg,
) {
  var window_width = Window.size().0
  live pixels = F64(max(@window_width - margins, 200))

  task follow_window {
    loop {
      await Window.wait_for(["resize"])
      @window_width = Window.size().0
    }
  }

  <svg class="map" role="img" viewBox="0 0 {frame.width} {frame.height}" ...>
    <polygon class="land" points={shown.points(rajasthan.outline)}/>
    for i, route in routes key i { <polyline class="route" points={shown.points(route)}/> }
    for i, marker in markers key i {
      at = shown.point(marker.position)
      <circle
        class="marker"
        class.home={marker.is_home}
        cx={at.x}
        cy={at.y}
        r={if marker.is_home { 9 } else { 6 }}
      />
    }
    for i, label in labels_for(shown, markers, @pixels) key i {
      <text
        class={if label.is_village { "village" } else { "district" }}
        x={label.at.x}
        y={label.at.y}
        font-size={label.size}
      >
        {label.text}
      </text>
    }
  </svg>
}

fn labels_for(shown: Frame, markers: [Marker], pixels: F64) -> List<Label> {
  villages = markers
    .sorted_by(it => not it.is_home)
    .map(it => Label(it.name, shown.point(it.position), true, pixels))
  districts = rajasthan.districts.map(it => Label(it.name, shown.point(it.position), false, pixels))
  labels.arrange(villages + districts, villages.map(it => it.at))
}
