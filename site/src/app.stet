import widgets/toasts
import widgets/tooltips
import ./commands
import ./replacing
import ./sleeper
import ./studio
import ./views/actions { Actions }
import ./views/inspector { Inspector }
import ./views/parts { Parts }
import ./views/picture
import ./views/question { Question }
import ./views/sheet { Paper }
import ./views/stage { Stage }
import ./views/toolbar { Toolbar }
import ./views/turnaround { Turnaround }

// New bear and Open never replace unsaved work without being told to.
claim before replacing.start_over(_) {
  replacing.has_unsaved_work returned false or question.may_replace returned true
}

view Page() {
  <main class="light" on.keydown={commands.hear(event)}>
    <picture.Hatching/>
    <header>
      <hgroup>
        <h1>"Roll the Sleeping Bear"</h1>
        <p>"Two flat drawings, every angle. Go on, give it a poke."</p>
      </hgroup>
      <Actions/>
    </header>
    <Stage solids={studio.previewed}/>
    <section class="board" aria-label="Drawing board">
      <Parts/>
      <Toolbar/>
      <Paper sheet={:front}/>
      <Paper sheet={:side}/>
      <Inspector/>
    </section>
    <Turnaround solids={studio.solids} is_wobbly={sleeper.is_wobbly}/>
    <Question/>
    <toasts.ToastList/>
    <tooltips.Tooltips/>
  </main>
}
