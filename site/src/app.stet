import ./views/plan { Plan }

view Page() {
  <main class="app dark"><Plan/></main>
}
