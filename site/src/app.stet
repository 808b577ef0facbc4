import ./drawing/landscape { Landscape }
import ./drawing/stone { FragmentPicture, StonePaints }
import ./rules/practice

view Page() {
  <main class="dark">
    <StonePaints/>
    <Landscape is_sun_up={false}/>
    for at, fragment in practice.stones[0].fragments key at {
      <div style.width="200px" style.margin="3rem">
        <FragmentPicture fragment={fragment} grain={at}/>
      </div>
    }
  </main>
}
