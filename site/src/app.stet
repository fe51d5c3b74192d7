import ./views/stage { Stage }

view Page() {
  <main>
    <h1>"Whose Bag Smells"</h1>
    <Stage/>
  </main>
}
