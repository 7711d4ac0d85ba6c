// The river, the houses and the trees. Each kind is one path, since there are hundreds of them.
import ../atlas/district { Plan }
import ../atlas/point { Point }
import ../atlas/scenery { House, Scenery, Tree, roof_colors }

pub view Landscape(plan: Plan) {
  live scenery = Scenery(plan)
  live river = curve(plan.river)
  live crowns = @scenery.trees.map(crown).join("")

  <g>
    for i, park in plan.parks key i {
      <circle class="park" cx={park.x} cy={park.y} r="85"/>
    }
    <path class="bank" d={@river}/>
    <path class="river" d={@river}/>
    <path class="ripples" d={@river}/>
    <path class="shadow" d={@scenery.houses.map(house => roof(house, -1.0)).join("") + @crowns}/>
    for color in 0..roof_colors {
      houses = @scenery.houses.filter(house => house.color == color)
      <path class="roof-{color}" d={houses.map(house => roof(house, -1.0)).join("")}/>
    }
    <path class="shaded-slope" d={@scenery.houses.map(house => roof(house, 0.0)).join("")}/>
    <path class="trees" d={@crowns}/>
  </g>
}

// The roof from its back edge to `edge`, which is -1 for the front and 0 for the ridge.
fn roof(house: House, edge: F64) -> Text {
  (width, depth) = (0.85 * house.radius, 0.6 * house.radius)
  back = house.front.turned_right()
  corners = [(-1.0, edge), (1.0, edge), (1.0, 1.0), (-1.0, 1.0)].map(((along, across)) => {
    house.center.plus(house.front, along * width).plus(back, across * depth).svg()
  })

  "M{corners.join("L")}Z"
}

fn crown(tree: Tree) -> Text {
  (radius, width) = (tree.radius.round(), 2.0 * tree.radius.round())
  half = "a{radius} {radius} 0 0 1"
  "M{tree.center.svg()}m-{radius} 0{half} {width} 0{half} -{width} 0"
}

// A line that bends smoothly toward each point.
fn curve(points: [Point]) -> Text {
  [first, .., last] = points else return ""
  var path = "M{first.svg()}"
  for i in 1..points.size - 1 {
    path.add("Q{points[i].svg()} {points[i].toward(points[i + 1], 0.5).svg()}")
  }

  "{path}L{last.svg()}"
}
