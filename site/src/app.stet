import ./views/focus { Focus }

view Page() {
  <main><Focus/></main>
}
