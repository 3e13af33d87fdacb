import ./drawing/blueprint { Blueprint }
import ./drawing/fixtures { fixtures }
import ./drawing/fleet { fleet, place_of }
import ./drawing/scenery { scenery }
import ./rules/plan { read_plan }
import ./rules/sheets { sheets }

const start = read_plan(sheets[11].plan)

view Page() {
  <main>
    <Blueprint
      marks={
        scenery(start.terrain) + fixtures(start) + fleet(start, start.bodies.map(place_of), Set())
      }
      role="img"
      aria-label="Kindly Meet Me Halfway"
    />
  </main>
}
