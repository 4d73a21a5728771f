import widgets/dialog { Dialog }
import widgets/shortcuts { KeyCaps }

pub view Help(on.close) {
  <Dialog aria-labelledby="help-title" on.close={on.close()}>
    <div class="stack">
      <h2 id="help-title">"How the night works"</h2>
      <p>
        <b>"A simulation makes one frame after another. "</b>
        "Each needs the one before, so extra machines never speed it up."
      </p>
      <p>
        <b>"A render works on many frames at once, "</b>
        "one on each machine, but it starves if it catches up with the simulation."
      </p>
      <p>
        <b>"A frame stays on the disk until all of its renders are done. "</b>
        "A simulation pauses while its next frame won't fit."
      </p>
      <p>
        <b>"A frame is ready once the renders that the review needs are done. "</b>
        "That's all of them, unless the shot's dialog says that one can come later."
      </p>
      <p>
        "A frame starts only if it can finish. It can run on into the job's next block, if there's "
        "no gap between them, but a render's frame has to stay on the same machine."
      </p>
      <p>
        <b>"A shot can take several nights. "</b>
        "Plan the next night carries its frames and files over, and its dialog lets you correct the counts."
      </p>
      <h3>"Keys and touch"</h3>
      <p>
        "Tab to a block, and move it with the arrow keys. Hold Shift to stretch it, or press "
        "Delete to remove it. Enter goes to its buttons, and Escape comes back. "
        "Escape also abandons a drag, and "
        <KeyCaps keys="mod+z"/>
        " undoes a change."
      </p>
      <p>"On a touch screen, tap a block first, and then drag it or its edges."</p>
      <footer class="row"><button class="end" on.click={on.close()}>"Close"</button></footer>
    </div>
  </Dialog>
}
