// The map of the mine at the minute that the planner is looking at.
import extra/zoomable { Zoomable }
import ../map/drawing { Canvas, MachineMark, PlaceMark, Tunnel }
import ../state/desk

pub view LiveMap() {
  <Zoomable label="Map of the mine" class="map">
    <Canvas role="img" aria-label="The tunnels and machines">
      for id, passage in desk.mine.passages key id { <Tunnel mine={desk.mine} passage={passage}/> }
      for id, _ in desk.mine.places key id {
        <PlaceMark schedule={desk.plan.schedule} place={id} minute={0}/>
      }
      for id, _ in desk.mine.machines key id {
        <MachineMark schedule={desk.plan.schedule} id={id} minute={0.0}/>
      }
    </Canvas>
  </Zoomable>
}
