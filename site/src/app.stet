import ./drawing/blueprint { Blueprint }
import ./drawing/fixtures { fixtures }
import ./drawing/scenery { scenery }
import ./rules/plan { read_plan }
import ./rules/sheets { sheets }

const start = read_plan(sheets[10].plan)

view Page() {
  <main>
    <Blueprint
      marks={scenery(start.terrain) + fixtures(start)}
      role="img"
      aria-label="Kindly Meet Me Halfway"
    />
  </main>
}
