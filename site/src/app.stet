import ./dining { Dining }

view Page() {
  <main><Dining/></main>
}
