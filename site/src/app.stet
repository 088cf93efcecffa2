import ./map/scenery { GroveNames, Scenery }

view Page() {
  <main class="book light">
    <header>
      <hgroup>
        <h1>"Sharing the Summer Watering"</h1>
        <p>"Ten saplings each sounds fair, until somebody gets the ten farthest from a tap."</p>
      </hgroup>
    </header>
    <svg viewBox="0 0 1000 700" role="img" aria-label="Larkmere Park"><Scenery/><GroveNames/></svg>
  </main>
}
