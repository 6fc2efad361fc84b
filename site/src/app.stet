import ./board { Board }
import ./controls { Controls }
import ./panel { Panel }
import ./play

view Page() {
  <div class="app dark">
    <header class="top"><h1>"Lakes in the Crater"</h1></header>
    <main>
      <section class="intro">
        <h2>{play.game.crater.name}</h2>
        <p>{play.game.crater.story}</p>
      </section>
      <section class="stage"><Board/><Controls/></section>
      <Panel/>
    </main>
  </div>
}
