.village-dialog { width: 56rem }
.pin-map { cursor: crosshair }
