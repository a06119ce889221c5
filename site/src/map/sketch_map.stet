// The map of Rajasthan, with villages and the lines between them.
import /share/geography { Position }
import ./frame { Frame }
import ./labels { Label }
import ./rajasthan

pub data Marker { name: Text, position: Position, is_home: Bool = false }

// allow(a11y): A click is only a shortcut for the latitude and longitude fields beside the map.
pub view SketchMap(shown: Frame, markers: [Marker], routes: [List<Position>] = [], ...svg) {
  <svg class="map" role="img" viewBox="0 0 {frame.width} {frame.height}" ...>
    <polygon class="land" points={shown.points(rajasthan.outline)}/>
    for i, route in routes key i { <polyline class="route" points={shown.points(route)}/> }
    for i, marker in markers key i {
      at = shown.point(marker.position)
      <circle
        class="marker"
        class.home={marker.is_home}
        cx={at.x}
        cy={at.y}
        r={if marker.is_home { 9 } else { 6 }}
      />
    }
    for i, label in labels_for(shown, markers) key i {
      <text
        class={if label.is_village { "village" } else { "district" }}
        x={label.at.x}
        y={label.at.y}
      >
        {label.text}
      </text>
    }
  </svg>
}

fn labels_for(shown: Frame, markers: [Marker]) -> List<Label> {
  villages = markers
    .sorted_by(it => not it.is_home)
    .map(it => Label { text: it.name, at: shown.point(it.position), is_village: true })
  districts = rajasthan.districts.map(it => Label {
    text: it.name,
    at: shown.point(it.position),
    is_village: false,
  })

  labels.arrange(villages + districts, villages.map(it => it.at))
}
