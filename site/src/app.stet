import ./views/desk { Desk }

view Page() {
  <main class="app dark"><Desk/></main>
}
