import ./map/sheet { Sheet }

view Page() {
  <main class="light"><Sheet/></main>
}
