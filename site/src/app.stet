import ./drawing/blueprint { Blueprint }
import ./drawing/marks { label }

view Page() {
  <main>
    <Blueprint
      marks={[label("KINDLY MEET ME HALFWAY", 625.0, 356.0, size: 48.0)]}
      role="img"
      aria-label="Kindly Meet Me Halfway"
    />
  </main>
}
