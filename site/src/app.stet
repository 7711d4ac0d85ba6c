import ./atlas/district { District }
import ./atlas/point { map_height, map_width }
import ./map/landscape { Landscape }
import ./map/streets { Streets }

view Page(district: District = :wicket) at "/" {
  <main>
    <h1>{district.title}</h1>
    <svg viewBox="0 0 {map_width} {map_height}" role="img" aria-label="Map of {district.title}">
      <Landscape district={district}/>
      <Streets district={district}/>
    </svg>
  </main>
}
