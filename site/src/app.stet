import ./map/sheet { Sheet }
import ./timeline/timeline { Timeline }

view Page() {
  <div class="planner light">
    <header class="top"><h1>"Paving Day Access Planner"</h1></header>
    <main>
      <div class="drawing"><Sheet/></div>
      <Timeline/>
    </main>
  </div>
}
