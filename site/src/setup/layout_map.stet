// The map on which places and passages are picked, and places are dragged about.
import ../map/drawing { Canvas, Machines, PlaceMark, Tunnel }
import ../map/geometry { Point, point_of }
import ../rules/mine { Mine, Place, PlaceId, Spot }
import ../rules/schedule { Schedule }
import ../state/desk
import ../wording { passage_name }
import ./additions { spot_near }
import ./edits { Selection }

const key_step = 20.0

// Nothing is saved until the place is let go, so a drag is one step of Undo and can be abandoned.
data Drag { place: PlaceId, point: Point }

fn with_spot(take site: Mine, id: PlaceId, spot: Spot) -> Mine {
  place = copy site.places.get(id) else return site
  site.set_place(id, Place { ..place, spot }) catch _ { panic("a place can be drawn anywhere") }
  site
}

fn redraw_place(id: PlaceId, point: Point) {
  edits.change_mine(site => site = with_spot(site, id, spot_near(point)))
}

table nudge(key: Str) -> Point? {
  "ArrowLeft"  => Point { x: -key_step, y: 0.0 }
  "ArrowRight" => Point { x: key_step, y: 0.0 }
  "ArrowUp"    => Point { x: 0.0, y: -key_step }
  "ArrowDown"  => Point { x: 0.0, y: key_step }
  else         => none
}

pub view LayoutMap() {
  var drag: Drag? = none
  live site = if @drag is some(held) {
    with_spot(desk.mine, held.place, spot_near(held.point))
  } else {
    desk.mine
  }

  live schedule = Schedule(@site)

  fn follow(event: PointerEvent) {
    scale = F64(drawing.view_width) / max(event.width, 1.0)
    if edit @drag is some(held) {
      held.point = held.point.plus(Point { x: event.dx * scale, y: event.dy * scale })
    }
  }

  fn drop() {
    held = replace(edit @drag, none) else return
    if desk.mine.places.has(held.place) and held.point != point_of(desk.mine, held.place) {
      redraw_place(held.place, held.point)
    }
  }

  <div class="layout">
    <Canvas
      role="group"
      aria-label="Layout of the mine"
      on.pointermove={follow(event)}
      on.pointerup={drop()}
      on.pointercancel={@drag = none}
      on.keydown.escape={@drag = none}
    >
      for id, passage in @site.passages key id {
        <Pickable label={passage_name(@site, passage)} part={:passage(id)}>
          <Tunnel mine={@site} passage={passage} is_lit={edits.selection == :passage(id)}/>
        </Pickable>
      }
      for id, place in @site.places key id {
        <Pickable
          class="movable"
          label={place.name}
          part={:place(id)}
          on.pointerdown={
            if event.button == 0 { @drag = Drag { place: id, point: point_of(@site, id) } }
          }
          on.pointermove={}
          on.keydown={
            step = nudge(event.key) else return
            event.prevent_default()
            redraw_place(id, point_of(desk.mine, id).plus(step))
          }
        >
          <PlaceMark
            schedule={@schedule}
            place={id}
            minute={0}
            is_lit={edits.selection == :place(id)}
          />
        </Pickable>
      }
      <Machines schedule={@schedule} minute={0.0}/>
    </Canvas>
  </div>
}

view Pickable(label: Str, part: Selection, children: view(), ...g) {
  <g
    class="pickable"
    role="button"
    tabindex="0"
    aria-label={label}
    aria-pressed={edits.selection == part}
    on.click={edits.select(part)}
    on.keydown.enter={edits.select(part)}
    on.keydown.space.prevent={edits.select(part)}
    ...
  >
    children()
  </g>
}
