import ../atlas/point { Point, map_height, map_width }

// Centers some HTML over a place on the map.
pub view Pin(at: Point, children: view()) {
  <div
    style.position="absolute"
    style.display="flex"
    style.translate="-50% -50%"
    style.left="{100.0 * at.x / map_width}%"
    style.top="{100.0 * at.y / map_height}%"
  >
    children()
  </div>
}
