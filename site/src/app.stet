import ./studio
import ./views/shape_panel { ShapePanel }
import ./views/stage { Stage }

view Page() {
  <div class="room">
    <header class="masthead">
      <hgroup>
        <h1>"The Balloon Sewing Room"</h1>
        <Summary/>
      </hgroup>
    </header>
    <main class="workbench">
      <Stage/>
      <aside class="drawer" aria-label="Design">
        <div class="drawer-panel"><ShapePanel/></div>
      </aside>
    </main>
  </div>
}

view Summary() {
  live width_cm = studio.balloon.envelope.radius() / 5.0

  <p id="summary">
    "A tissue model of {studio.balloon.panel_count().with_commas()} panels, "
    "{studio.design.height_cm} cm tall and {@width_cm.to_fixed(0)} cm wide"
  </p>
}
