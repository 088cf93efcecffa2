import ./map/park_map { ParkMap }

view Page() {
  <main class="book light">
    <header>
      <hgroup>
        <h1>"Sharing the Summer Watering"</h1>
        <p>"Ten saplings each sounds fair, until somebody gets the ten farthest from a tap."</p>
      </hgroup>
    </header>
    <ParkMap/>
  </main>
}
