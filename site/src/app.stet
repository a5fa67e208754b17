import ./art/scene { Scene }
import ./game

view Page() {
  <main class="dark">
    <header><h1>"The King Orders Soup"</h1></header>
    <div class="stage">
      <svg viewBox="-16 0 1432 550" role="img" aria-label="The inn, cut away to show its six rooms">
        <Scene evening={game.evening}/>
      </svg>
    </div>
  </main>
}
