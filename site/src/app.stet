import ./plane { Plane }

view Page() {
  <div class="app dark">
    <header>
      <h1>"Contour Around the Poles"</h1>
    </header>
    <main>
      <div class="stage"><Plane/></div>
    </main>
  </div>
}
